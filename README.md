# Classified Ads by Age

Simulated servers keep ads in shards by posting period, so that old shards can be dropped whole.
