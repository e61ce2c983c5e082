// A plan as it's saved: a line that names the format, the plan's parts, and a CRC-64 of both.
//
// Weights and places aren't saved. They're worked out again from the reference lists and the
// policy, so a plan that's read keeps the same rules as one that was just made.
import bytes { Bytes }
import crc
import ./catalog { Catalog, Chunk, Release }
import ./layout { DriveCount, Policy }
import ./plan { Plan }
import ./references { Link }

const heading = "chunkguard plan 1\n"
const checksum_size = 8

data SavedPlan {
  releases: List<Release>,
  chunks: List<Chunk>,
  links: List<Link>,
  drives: DriveCount,
  budget: Size,
  policy: Policy,
}

SavedPlan is Bytes { is_saved = true }

pub table Unreadable | message: Str {
  not_a_plan         | "it isn't a plan that this version can read"
  damaged            | "the plan is damaged"
}

pub fn encode(plan: Plan) -> List<u8> {
  seal(SavedPlan {
    releases: plan.catalog.releases,
    chunks: plan.catalog.chunks,
    links: plan.catalog.lists.links,
    drives: plan.drives,
    budget: plan.budget,
    policy: plan.policy,
  })
}

fn seal(saved: SavedPlan) -> List<u8> {
  var content = copy heading.bytes
  bytes.encode_to(saved, edit content)
  content.put_le64(crc.crc64(0, content))
  content
}

pub fn decode(content: [u8]) -> Plan fails Unreadable {
  if not content.starts_with(heading) { fail :not_a_plan }
  end = content.size - checksum_size
  if end < heading.size or content.le64(end) != crc.crc64(0, content[..end]) { fail :damaged }

  SavedPlan { releases, chunks, links, drives, budget, policy } =
    bytes.try_decode<SavedPlan>(content[heading.size..end]) else fail :damaged
  catalog = Catalog.restore(releases, chunks, links) else fail :damaged
  Plan.restore(catalog, drives, budget, policy) else fail :damaged
}
