// Which of a server's shards took each ad, so that a change needn't ask them all.
import ./ads { AdId }
import ./ids { ShardId }

pub type Directory { takers: Map<AdId, Set<ShardId>> = Map() }
  // Nothing is kept of an ad once its shards have been dropped.
  claim every _, shards in @takers { not shards.is_empty() }

pub fn Directory.new() -> Directory { Directory {} }

pub spec fn Directory.has(self, ad: AdId, shard: ShardId) -> Bool {
  @takers.get(ad) is some(shards) and shards.has(shard)
}

pub fn Directory.shards_of(self, ad: AdId) -> List<ShardId> {
  if @takers.get(ad) is some(shards) { shards.keys() } else { [] }
}

pub fn Directory.add(edit self, ad: AdId, shard: ShardId) {
  @takers.get_or_insert(ad, Set()).add(shard)
}

pub fn Directory.remove(edit self, ads: [AdId], dropped: ShardId) {
  claim every ad: AdId, shard: ShardId {
    @has(ad, shard) == ((old self).has(ad, shard) and not (shard == dropped and ads.has(ad)))
  }

  for done, gone in ads {
    invariant every ad: AdId, shard: ShardId {
      @has(ad, shard)
        == ((old self).has(ad, shard) and not (shard == dropped and ads[..done].has(ad)))
    }

    edit shards = @takers.get(gone) else continue
    shards.swap_remove(dropped)
    if shards.is_empty() { @takers.swap_remove(gone) }
  }
}
