// What operations staff see of the streams.
import json { Json }
import server/http { Request }
import server/verbs { Verbs }
import ./access { Operations }
import ./state { database }

pub fn add_routes(edit router: http.Router<Text>) { router.read("GET /status", show_status) }

data RegionStatus { region: Text, highest: Int }
data Status is Json { regions: List<RegionStatus> }

fn show_status(_: Operations, request: Request) -> Status {
  database.read(request, state => {
    regions = state.streams.regions.all().to_list()
    Status {
      regions: regions.map(((region, stream)) => RegionStatus { region, highest: stream.highest }),
    }
  })
}
