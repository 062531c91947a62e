// How much room a server's disk has for ads. Space is in kilobytes, 1,000 to the megabyte.
import ./ids { Arrival }
import ./shard { Percent }

// No ad is larger than this, so a server with this much room can take any.
pub const max_ad_kilobytes = 1000

pub type Megabytes = Int where 1 <= it <= 1_000_000

// The reserve is kept for moved ads, since moves free space.
pub data Disk { megabytes: Megabytes, reserve: Percent }

// It's negative for new ads once moved ones have used some of the reserve.
pub fn Disk.room(self, arrival: Arrival, stored: Int) -> Int {
  usable_percent = if arrival is :new { 100 - @reserve } else { 100 }
  10 * @megabytes * usable_percent - stored
}

// With no disk, there's no limit.
pub fn has_room(disk: Disk?, arrival: Arrival, stored: Int) -> Bool {
  claim result
    == if disk is some(limit) {
      spec free = 1000 * limit.megabytes - stored
      spec reserved = 1000 * limit.megabytes * limit.reserve / 100
      if arrival is :new { free - reserved >= 1000 } else { free >= 1000 }
    } else {
      true
    }

  limit = disk else return true
  limit.room(arrival, stored) >= max_ad_kilobytes
}
