// The bytes of a filter. They're the same in memory as when it's saved, so loading needs no second
// copy. Numbers are little-endian.
//
//   4 bytes              "RHRF"
//   4 bytes              the format's version, which is 1
//   4 bytes              the number of shards
//   8 bytes per shard    its first block, and its seed. It ends where the next shard begins
//   4 bytes              the number of blocks, which is where the last shard ends
//   48 bytes per block   six words, one for each fingerprint bit of the block's 64 slots
//   4 bytes              the CRC-32 of all the bytes before

import crc
import ./equation { fingerprint_bits }
import ./solver { Solution }

const magic = "RHRF"
const version = 1
const table_at = 12
pub const block_size = 8 * fingerprint_bits

pub fn encode(shards: [Solution]) -> List<u8> {
  var bytes = List<u8>(), blocks = 0
  bytes.reserve_exact(total_size(shards.size, shards.sum(shard => shard.blocks)))
  bytes.extend(magic)
  bytes.put_le32(version)
  bytes.put_le32(u32(shards.size))
  for shard in shards {
    bytes.put_le32(u32(blocks))
    bytes.put_le32(shard.seed)
    blocks += shard.blocks
  }

  bytes.put_le32(u32(blocks))
  for shard in shards { bytes.put_le64s(shard.words, word => word) }
  bytes.put_le32(crc.crc32(0, bytes))
  bytes
}

pub inline fn shard_count(bytes: [u8]) -> u32 { bytes.load_le32(8) }

// For the shard after the last, this is the number of blocks.
pub inline fn first_block(bytes: [u8], shard: Size) -> Size {
  Int(bytes.load_le32(table_at + 8 * shard))
}

pub inline fn seed(bytes: [u8], shard: Size) -> u32 { bytes.load_le32(table_at + 8 * shard + 4) }

// Returns the offset of a block's first byte.
pub inline fn block_at(shards: Size, block: Size) -> Size {
  table_at + 8 * shards + 4 + block * block_size
}

fn total_size(shards: Size, blocks: Size) -> Size { block_at(shards, blocks) + 4 }
