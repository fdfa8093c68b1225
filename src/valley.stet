// A valley as its volunteers describe it: named sites, links, gateways and villages.
import ./mesh { Mesh, Site }
import ./spelling { name_key }
import ./statements { Statement }

pub data SiteDetails { name: Text, notes: List<Text> = [] }

// `sites` are those that the village's people can connect to.
pub data Village { name: Text, sites: List<Site> = [] }

// Sites and villages are in order of their names, so the order of the file's lines never decides a
// tie between two paths.
pub type Valley {
  pub readonly sites: List<SiteDetails>,
  pub readonly mesh: Mesh,
  pub readonly gateways: List<Site> = [],
  pub readonly villages: List<Village> = [],
}
  // Every site that's mentioned exists.
  claim @mesh.neighbors.size == @sites.size
  claim every gateway in @gateways { gateway < @sites.size }
  claim every village in @villages {
    every site in village.sites { site < @sites.size }
  }

// `line` is none if the mistake is in the file as a whole.
pub data Mistake { line: Int?, message: Text }
pub data Invalid { mistakes: List<Mistake> }

type Line { number: Int, statement: Statement }

// A line that can be read doesn't fit with the rest of the file.
type Contradiction { message: Text }

// The valley so far. The maps' keys are from `name_key`.
type Draft { valley: Valley, sites: Map<Text, Site>, villages: Map<Text, Village> = Map() }
  claim every _, site in @sites { site < @valley.sites.size }
  claim every _, village in @villages {
    every site in village.sites { site < @valley.sites.size }
  }

pub fn Valley.name(self, site: Site) -> Str { @sites[site].name }

pub fn Valley.site_named(self, name: Str) -> Site? {
  key = name_key(name)
  @sites.find_where(site => name_key(site.name) == key)
}

// Reports as many mistakes as it can at once. But it stops after lines that can't be read, since
// one bad `site` line would make every mention of that site look wrong too.
pub fn parse(text: Str) -> Valley {
  lines = read_lines(text)
  var mistakes = List<Mistake>()
  var draft = Draft.with_sites(lines, edit mistakes)
  for line in lines {
    draft.apply(line.statement) catch e {
      mistakes.push(Mistake { line: line.number, message: e.message })
    }
  }

  mistakes.sort_by(mistake => mistake.line else 0)
  if not lines.any(line => line.statement is :gateway(_)) {
    mistakes.push(Mistake {
      line: none,
      message: "no site has the internet: add a line like \"gateway bazaar\"",
    })
  }

  if not mistakes.is_empty() { fail Invalid { mistakes } }
  villages = draft.villages.entry_list().sorted_by(entry => entry.key[..]).map(entry => entry.value)
  Valley { ..draft.valley, villages }
}

fn read_lines(text: Str) -> List<Line> {
  var lines = List<Line>(), mistakes = List<Mistake>()
  for index, line in text.lines() {
    parsed = statements.parse(line) catch e {
      for message in e.messages { mistakes.push(Mistake { line: index + 1, message }) }
      continue
    }

    if parsed is some(statement) { lines.push(Line { number: index + 1, statement }) }
  }

  if not mistakes.is_empty() { fail Invalid { mistakes } }
  lines
}

// Numbers all the sites first, so that a line can mention one that's declared further down.
fn Draft.with_sites(lines: [Line], edit mistakes: List<Mistake>) -> Draft {
  var names = Map<Text, Text>()
  for line in lines {
    :site(name) = line.statement else continue
    if names.put(name_key(name), name) is some(earlier) {
      mistakes.push(Mistake {
        line: line.number,
        message: "there's already a site named \"{earlier}\"",
      })
    }
  }

  var sites = Map<Text, Site>(), details = List<SiteDetails>()
  for key in names.keys().sorted() {
    sites[key] = details.size
    details.push(SiteDetails { name: names[key] })
  }

  Draft { valley: Valley { mesh: Mesh(details.size), sites: details }, sites }
}

fn Draft.site(self, name: Str) -> Site {
  @sites.get(name_key(name)) else fail Contradiction { message: "there's no site named \"{name}\"" }
}

fn Draft.apply(edit self, statement: Statement) {
  match statement {
    :site(_) => {}
    :gateway(name) => _ = @valley.gateways.push_unique(@site(name))
    :note(name, text) => @valley.sites[@site(name)].notes.push(text)
    :serves(name, villages) => {
      site = @site(name)
      for village in villages {
        _ = @villages.get_or_insert(name_key(village), Village { name: village }).sites
          .push_unique(site)
      }
    }
    :link(first, second, quality) => {
      (a, b) = (@site(first), @site(second))
      if a == b {
        fail Contradiction { message: "\"{first}\" can't link to itself" }
      }

      if @valley.mesh.are_linked(a, b) {
        fail Contradiction {
          message: "\"{first}\" and \"{second}\" are already linked: one line covers both directions",
        }
      }

      @valley.mesh.link(a, b, quality)
    }
  }
}
