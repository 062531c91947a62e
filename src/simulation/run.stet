// One whole simulation, which the same setup always repeats exactly.
import random
import /src/nodes/planner { Policy }
import ./audit { Audit }
import ./cluster { Cluster }
import ./history { History }
import ./ledger { Ledger, Unmet }
import ./network { Faults }
import ./workload { Demand, Workload }

pub data Setup { seed: Int, policy: Policy, demand: Demand, faults: Faults, quiet_days: Int }

pub data Outcome {
  cluster: Cluster,
  history: History,
  audit: Audit,
  submitted_ads: Int,
  unmet: Unmet,
}

// With separate streams of random numbers, a change of threshold or network faults meets the same
// sellers.
const workload_stream = 0
const cluster_stream = 1

pub fn Setup.workload(self) -> Workload {
  Workload(@demand, @policy.servers, random.stream(@seed, workload_stream))
}

pub fn Setup.cluster(self) -> Cluster {
  Cluster(@policy, @faults, random.stream(@seed, cluster_stream))
}

pub fn Setup.run(self) -> Outcome {
  var workload = @workload(), cluster = @cluster()
  var audit = Audit(@policy.threshold, @policy.disk)
  var history = History { disk: @policy.disk, has_cutoffs: @demand.max_ad_age is not none }
  var ledger = Ledger()
  days = @demand.days + @quiet_days
  for day in 0..days {
    for (at, stimulus) in workload.day(day) { cluster.schedule(at, stimulus) }

    // An hour at a time, since a bad network's log of a whole day is large.
    for hour in 0..24 {
      var log = cluster.run_for(1h)
      if day == days - 1 and hour == 23 { log.append(cluster.stop()) }
      for (at, happening) in log {
        audit.observe(happening, at)
        ledger.observe(happening, at)
        if happening is :told(event) { history.observe(event, at) }
      }
    }

    history.end_day(audit.take_stock(cluster.now))
  }

  unmet = ledger.unmet(cluster.now)
  Outcome { cluster, history, audit, submitted_ads: workload.last_ad, unmet }
}
