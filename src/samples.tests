// Small meshes and plans for the tests of several modules.
import random
import ./changeover { Changeover }
import ./mesh { Mesh, Quality }
import ./old_files { File }
import ./plan { Plan }
import ./settings_file
import ./valley

pub const site_count = 7

pub type SampleSite = Int where 0 <= it < site_count

// These costs add up to one another, so equally good paths are common.
pub table SampleQuality | percent: Quality | cost: Int {
  perfect               | 100              | 1000
  half                  | 50               | 2000
  quarter               | 25               | 4000
  good                  | 80               | 1250
}

pub data SampleLink { a: SampleSite, b: SampleSite, quality: SampleQuality }

// Leaves out the links that a valley's file may not have: those that repeat or join a site to
// itself.
pub fn usable(links: [SampleLink]) -> List<SampleLink> {
  var seen = Set<(Int, Int)>(), kept = List<SampleLink>()
  for link in links {
    if link.a != link.b and seen.add((min(link.a, link.b), max(link.a, link.b))) { kept.push(link) }
  }

  kept
}

// Generated lists tend to be short, and a relay only has a choice when it has several links.
pub fn seeded_links(seed: Int) -> List<SampleLink> {
  var rng = random.new(u64(seed))
  List.filled_by(8 + seed % 16, _ => SampleLink {
    a: rng.below(site_count),
    b: rng.below(site_count),
    quality: SampleQuality.all[rng.below(SampleQuality.all.size)],
  })
}

pub fn sample_mesh(links: [SampleLink]) -> Mesh {
  mesh_of(
    site_count,
    usable(links).map(link => (Int(link.a), Int(link.b), Int(link.quality.percent))),
  )
}

pub fn mesh_of(size: Size, links: [(Int, Int, Int)]) -> Mesh {
  var mesh = Mesh(size)
  for (a, b, quality) in links { mesh.link(a, b, quality) }
  mesh
}

// Turns a shorthand such as "a b: gateway a; link a b 90%" into a valley's file. The sites come
// before the colon, and the file's other lines after it, separated by semicolons.
pub fn valley_text(shorthand: Str) -> Text {
  (sites, some(lines)) = shorthand.cut(':') else panic("a shorthand has a colon after its sites")
  sites.words().map(name => "site {name}\n").join("") + lines.replace(";", "\n") + "\n"
}

pub fn plan_from(shorthand: Str) -> Plan { Plan(valley.parse(valley_text(shorthand))) }

pub fn settings_of(plan: Plan) -> List<File> {
  List.filled_by(plan.valley.sites.size, relay => File {
    name: "{plan.valley.name(relay)}.conf",
    text: settings_file.text(plan, plan.edition(), relay),
  })
}

// The relays hold the tables of one shorthand's valley, and are to get those of another.
pub fn changeover_between(before: Str, after: Str) -> Changeover {
  Changeover(plan_from(after), old_files.parse_tables(settings_of(plan_from(before))))
}
