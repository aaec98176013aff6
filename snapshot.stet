// What a tracker saves, and how that's written: in Stet's binary format, and then a CRC-64 of it.
import bytes { Bytes }
import crc
import ./calendar { Calendar, Interval }
import ./history { Bucket }

// Users keep these, so later versions have to read this type and those in it (`stet doc SCHEMAS`).
pub data Snapshot {
  source: Text,
  bucket: Duration,
  period: Duration,
  kept_from: Int,
  trusted_time: Moment?,
  maintenance: List<Interval>,
  buckets: List<Bucket>,
}

Snapshot is Bytes

const checksum_size = 8

pub fn Snapshot.encode(self) -> List<u8> {
  claim @is_written_as(result)

  var encoded = bytes.encode(self)
  encoded.put_le64(crc.crc64(0, encoded))
  encoded
}

// It's none if the bytes are damaged.
pub fn Snapshot.decode(encoded: [u8]) -> Snapshot? {
  claim if result is some(snapshot) { snapshot.is_valid() }
  claim every snapshot: Snapshot {
    if snapshot.is_written_as(encoded) and snapshot.is_valid() { result == snapshot }
  }

  body = encoded[..try Size.of(encoded.size - checksum_size)]
  if encoded.le64(body.size) != crc.crc64(0, body) { return none }
  snapshot = try bytes.try_decode<Snapshot>(body)
  if snapshot.is_possible() { snapshot } else { none }
}

// Anyone can work out a checksum, so this tests all that a tracker relies on.
fn Snapshot.is_possible(self) -> Bool {
  claim result == @is_valid()

  if @bucket <= 0s or @maintenance.any(known => known.end <= known.start) { return false }

  // A restore looks at the maintenance within each bucket, so repeats would multiply its work.
  if Set.of(@buckets.map(held => held.number)).size < @buckets.size { return false }
  maintenance = Calendar.of(@maintenance)
  @buckets.all(held => {
    @has_room_for(held)
      and held.is_possible()
      and not maintenance.has(held.earliest)
      and not maintenance.has(held.latest)
  })
}

// Whether a bucket is in the period, and its times are its own.
fn Snapshot.has_room_for(self, held: Bucket) -> Bool {
  require @bucket > 0s

  held.number - @period / @bucket <= @kept_from <= held.number
    and held.earliest.micros().floor_div(@bucket.micros()) == held.number
    and held.latest.micros().floor_div(@bucket.micros()) == held.number
}

pub spec fn Snapshot.is_valid(self) -> Bool {
  @bucket > 0s
    and (every known in @maintenance { known.start < known.end })
    and @buckets.all_distinct(held => held.number)
    and every held in @buckets {
      @has_room_for(held)
        and held.is_possible()
        and not @lists(held.earliest)
        and not @lists(held.latest)
    }
}

pub spec fn Snapshot.lists(self, time: Moment) -> Bool {
  any known in @maintenance { known.start <= time < known.end }
}

pub spec fn Snapshot.is_written_as(self, encoded: [u8]) -> Bool {
  opaque

  size = encoded.size - checksum_size
  size >= 0
    and bytes.spells(encoded[..size], self)
    and little_endian(encoded[size..]) == crc.crc64_of(0, encoded[..size])
}
