// The command. This is the only module that reads or writes anything.
import cli
import file_trees
import io
import system
import ./card
import ./layout
import ./mesh { Site }
import ./old_files { File, NotWhole, OldFolder }
import ./plan { Plan }
import ./settings_file
import ./summary
import ./valley { Invalid }
import ./visits
import ./visits_file

// Writes a forwarding table and a repair card for each of a valley's radio relays.
data Options {
  valley: cli.File,  // the file that describes the sites, links, gateways and villages
  folder: cli.File,  // a new folder for the settings and the cards
  strict: Bool,  // list fewer backups, so that none can loop even if many things fail at once
  old_folder: cli.File?,  // the folder that the relays were last set up from, to plan the visits
  first: Text?,  // with --from, the site to visit first, which is refused if it isn't safe
} where first is none or old_folder is not none, "--first needs --from"

Options is cli.Cli {
  valley as "VALLEY", folder as "FOLDER", old_folder as "--from OLD", first as "--first SITE"
}

table Exit       | code: u8 {
  invalid_valley | 1
  invalid_old    | 1
  cannot_read    | 2
  invalid_first  | 2
  cannot_write   | 3
}

// Files are only written as one whole folder, which is synced and never replaces another's files.
claim never uses files except [
  io.read_text,
  io.read,
  io.list_names,
  io.is_within,
  file_trees.save_tree_with,
  file_trees.TreeWriter.add_file,
]

claim before file_trees.save_tree_with(_, options, _) {
  options.durable and not options.replace_target and not file_trees.save_tree_with called
}

// With --from, the folder is only saved once it's known to be outside OLD.
claim before file_trees.save_tree_with(target, _, _) {
  any cli.read<Options>(_, _, _, _, _) returned options {
    if options.old_folder is some(named) { io.is_within(target, named.path()) returned false }
  }
}

// The tables are strict exactly when the command line asks for that.
claim before Plan.new(_, caution) {
  any cli.read<Options>(_, _, _, _, _) returned options {
    (caution is :any_faults) == options.strict
  }
}

// No visit moves up the list unless the command line asks for that.
claim before visits.order(_, chosen) {
  any cli.read<Options>(_, _, _, _, _) returned options {
    (chosen is none) == (options.first is none)
  }
}

// The folder appears whole or not at all, and never replaces one that has files in it.
fn save(plan: Plan, edition: Str, visits_text: Text?, folder: Path) {
  proved require edition == plan.edition()

  // Every file comes from this one plan, and carries its edition.
  claim before settings_file.text(its_plan, its_edition, _) {
    its_plan == plan and its_edition == edition
  }

  claim before card.text(its_plan, its_edition, _) { its_plan == plan and its_edition == edition }

  // A strict folder says so, for the next run to read, and no other does.
  claim if succeeds and plan.caution is :any_faults {
    file_trees.TreeWriter.add_file(name: layout.strict_name) returned _
  }

  claim if plan.caution is :one_fault {
    file_trees.TreeWriter.add_file(name: layout.strict_name) never called
  }

  options = system.TreeOptions {
    max_total_bytes: Size.largest(),
    mode: 0o666,
    allow_empty_target: true,
  }

  file_trees.save_tree_with(folder, options, (edit tree) => {
    for relay, site in plan.valley.sites {
      tree.add_file(
        layout.settings_place(site.name),
        fill: add => add(settings_file.text(plan, edition, relay)),
      )
      tree.add_file(layout.card_place(site.name), fill: add => add(card.text(plan, edition, relay)))
    }

    if visits_text is some(text) { tree.add_file(layout.visits_name, fill: add => add(text)) }
    if plan.caution is :any_faults {
      tree.add_file(
        layout.strict_name,
        fill: add => add("This edition was written with --strict.\n"),
      )
    }
  })
}

fn read_old(folder: Path) -> OldFolder {
  top_names = io.list_names(folder)

  // A folder that can be read but has no settings is just not a whole edition.
  names = if top_names.has(layout.settings_folder) {
    io.list_names(layout.settings_in(folder))
  } else {
    []
  }

  // Bytes that aren't UTF-8 do no harm in a comment, and make any other line malformed.
  files = names
    .filter(name => layout.is_settings_name(name))
    .map(name => File { name, text: io.read("{layout.settings_in(folder)}/{name}").utf8_lossy() })

  var old_folder = OldFolder {
    tables: old_files.parse_tables(files),
    cards: Map(),
    is_strict: top_names.has(layout.strict_name),
  }

  for site in old_folder.tables.sites {
    if read_card(folder, site.name) is some(contents) { old_folder.cards[site.name] = contents }
  }

  old_folder
}

fn read_card(folder: Path, site: Str) -> List<u8>? {
  io.read(layout.card_in(folder, site)) catch io.Error { reason: :missing, .. } { none }
}

fn report(exit: Exit, message: Str) -> u8 {
  io.report(exit.code, "relays: {system.unquoted_line(message)}")
}

fn report_mistakes(file: Str, invalid: Invalid) -> u8 {
  for mistake in invalid.mistakes {
    place = if mistake.line is some(line) { "{file}:{line}" } else { "{file}" }
    _ = report(:invalid_valley, "{place}: {mistake.message}")
  }

  Exit.invalid_valley.code
}

// `reject_repeats` only covers the options that take a value. Any argument after -- is an operand.
fn repeats_strict() -> Bool {
  arguments = Env.args()
  end = arguments.find_where(argument => argument == "--") else arguments.size
  arguments[..end].count(argument => argument == "--strict") > 1
}

pub fn main() -> u8 {
  options = cli.read<Options>("relays", reject_repeats: true) catch e { return cli.report(e) }
  if repeats_strict() {
    return cli.report(cli.invalid("relays", "--strict was given twice"))
  }

  file = options.valley.path()
  text = io.read_text(file) catch e { return report(:cannot_read, "{e}") }
  described = valley.parse(text) catch e { return report_mistakes(file.display(), e) }
  var first: Site? = none
  if options.first is some(name) {
    first = described.site_named(name)
      else return report(:invalid_first, "--first: {file.display()} has no site named \"{name}\"")
  }

  folder = options.folder.path()
  var old_folder: OldFolder? = none
  if options.old_folder?.path() is some(old_path) {
    old_folder = read_old(old_path) catch e {
      return match e {
        io.Error(reason) => report(:cannot_read, "{reason}")
        NotWhole(problem) =>
          report(:invalid_old, "{old_path.display()} isn't one whole edition: {problem.message}")
      }
    }

    is_inside = io.is_within(folder, old_path) catch e {
      return report(:cannot_write, "can't create the folder: {e}")
    }

    if is_inside {
      return report(
        :cannot_write,
        "choose a folder outside {old_path.display()}, which is never altered",
      )
    }
  }

  plan = Plan(described, if options.strict { :any_faults } else { :one_fault })
  for warning in summary.warnings(plan) { io.print_error("relays: warning: {warning}") }

  edition = plan.edition()
  visits_text = old_folder.map(contents => visits_file.text(plan, contents, first)) catch e {
    return report(
      :invalid_first,
      "visiting {plan.valley.name(e.relay)} first would start a loop, break a working route or cut off a village, so choose another site or leave out --first",
    )
  }

  save(plan, edition, visits_text, folder) catch e {
    if e.code == "exists" {
      return report(:cannot_write, "{folder.display()} already exists, so choose a new name")
    }

    return report(:cannot_write, "can't create the folder: {e.operator_message()}")
  }

  sites = plan.valley.sites.size.with_noun("site", "sites")
  Console.print("Wrote the settings and repair cards for {sites}, edition {edition}.")
  Console.print(summary.coverage(plan))
  if visits_text is some(lines) { Stdout.write(lines) }
  0
}
