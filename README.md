# Order totals across regions

An HTTP service that merges numbered order streams from several regions, and says which sales
totals are final.
