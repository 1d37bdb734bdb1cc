// Who may call what. Each kind of caller has its own list of tokens, and a type that a handler
// takes as its first parameter. Finance's type is in finance.stet.
import error
import settings
import unicode
import server/auth
import server/config
import server/http { SignedIn }
import server/verbs

// The library's roles are numbers. These aren't ranks, so they're only compared for equality.
pub const finance_role = 1
pub const operations_role = 2
const region_role = 3

pub type Tokens { regions: config.Tokens, operations: config.Tokens, finance: config.Tokens }

pub fn tokens_from_settings() -> Tokens {
  regions = config.tokens_from_env("REGION_TOKENS")
  operations = config.tokens_from_env("OPERATIONS_TOKENS")
  finance = config.tokens_from_env("FINANCE_TOKENS")
  if share_a_caller(operations, regions) {
    fail settings.invalid("OPERATIONS_TOKENS", "shares a name or a token with another list")
  }

  if share_a_caller(finance, regions) or share_a_caller(finance, operations) {
    fail settings.invalid("FINANCE_TOKENS", "shares a name or a token with another list")
  }

  Tokens { regions, operations, finance }
}

// A region that no path can name could never vouch or retire, and would hold up every period. This
// also refuses some names that work, such as ".eu", so it's not for a region that's already stored.
pub fn check_new_region(name: Str) {
  if not fits_in_path(name) {
    fail settings.invalid("REGION_TOKENS", "has a name with a dot that follows no letter or digit")
  }
}

// The router refuses a path that anything could read as having a `.` or `..` segment, even if it's
// encoded. No such dot comes after a letter or a digit.
fn fits_in_path(name: Str) -> Bool {
  var previous = '/'
  for char in name.chars {
    if char == '.' and not (unicode.is_letter(previous) or previous.is_digit()) { return false }
    previous = char
  }

  true
}

fn share_a_caller(one: config.Tokens, other: config.Tokens) -> Bool {
  one.overlaps(other) or one.names().any(name => other.has(name))
}

pub fn Tokens.region_names(self) -> List<Text> { @regions.names() }

pub fn Tokens.sign_in(self, request: http.SignInRequest) -> auth.SignIn<Text> {
  if auth.verify_token(request.bearer(), @regions) is some(proof) {
    return auth.by_proof(proof, region_role)
  }

  if auth.verify_token(request.bearer(), @operations) is some(proof) {
    return auth.by_proof(proof, operations_role)
  }

  auth.by_proof(auth.verify_token(request.bearer(), @finance), finance_role)
}

// A member of the operations staff.
pub check Operations {}

pub Operations is verbs.Caller<Text> {
  checks = ["operations"]
  fn admit(take by: SignedIn<Text>, _given: (), edit _tx: verbs.NoDatabase) -> Operations {
    claim succeeds == (by.role == operations_role)

    if by.role != operations_role { fail error.forbidden() }
    Operations {}
  }
}

// The region that the path names. Comparing the two keeps a region that was given another's token
// by mistake from mixing up their streams.
pub check OwnRegion { pub caller: SignedIn<Text> }

pub data RegionPath { region: http.WithSlashes }

pub OwnRegion is verbs.Caller<Text> {
  checks = ["own_region"]
  fn admit(take by: SignedIn<Text>, given: RegionPath, edit _tx: verbs.NoDatabase) -> OwnRegion {
    claim succeeds == (old by.role == region_role and old by.id == given.region.text)

    if by.role != region_role or by.id != given.region.text { fail error.forbidden() }
    OwnRegion { caller: by }
  }
}
