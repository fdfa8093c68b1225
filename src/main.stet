// The command. This is the only module that reads or writes anything.
import cli
import file_trees
import io
import system
import ./card
import ./layout
import ./mesh { Site }
import ./old_files { File, NotWhole, OldFolder }
import ./plan { Plan }
import ./refusal { Refusal }
import ./settings_file
import ./summary
import ./valley { Valley }
import ./visits
import ./visits_file

// Writes a forwarding table and a repair card for each of a valley's radio relays.
data Options {
  valley: cli.File,  // the file that describes the sites, links, gateways and villages
  folder: cli.File,  // a new folder for the settings and the cards
  strict: Bool,  // list fewer backups, so that none can loop even if many things fail at once
  old_folder: cli.File?,  // the folder that the relays were last set up from, to plan the visits
  first: Text?,  // with --from, the site to visit first, which is refused if it isn't safe
} where first is none or old_folder is not none, "--first needs --from"

Options is cli.Cli {
  valley as "VALLEY", folder as "FOLDER", old_folder as "--from OLD", first as "--first SITE"
}

// Files are only written as one whole folder, which is synced and never replaces another's files.
claim never uses files except [
  io.read_text,
  io.read,
  io.list_names,
  io.is_within,
  file_trees.save_tree_with,
  file_trees.TreeWriter.add_file,
]

claim before file_trees.save_tree_with(_, options, _) {
  options.durable and not options.replace_target and not file_trees.save_tree_with called
}

// With --from, the folder is only saved once it's known to be outside OLD.
claim before file_trees.save_tree_with(target, _, _) {
  any cli.read<Options>(_, _, _, _, _) returned options {
    if options.old_folder is some(named) { io.is_within(target, named.path()) returned false }
  }
}

// The tables are strict exactly when the command line asks for that.
claim before Plan.new(_, caution) {
  any cli.read<Options>(_, _, _, _, _) returned options {
    (caution is :any_faults) == options.strict
  }
}

// No visit moves up the list unless the command line asks for that.
claim before visits.order(_, chosen) {
  any cli.read<Options>(_, _, _, _, _) returned options {
    (chosen is none) == (options.first is none)
  }
}

pub fn main() -> u8 {
  options = read_options() catch e { return cli.report(e) }
  run(options) catch e { return report(e) }
  0
}

// Each step that can refuse the run fails with a Refusal, and nothing is written until `save`.
fn run(options: Options) {
  file = options.valley.path()
  folder = options.folder.path()

  described = read_valley(file)
  first = options.first.map(name => find_first(described, name, file))
  var old_folder: OldFolder? = none
  if options.old_folder?.path() is some(old_path) {
    old_folder = read_old(old_path)
    refuse_if_inside(folder, old_path)
  }

  plan = Plan(described, if options.strict { :any_faults } else { :one_fault })
  for warning in summary.warnings(plan) { io.print_error("relays: warning: {warning}") }
  edition = plan.edition()
  visits_text = plan_visits(plan, old_folder, first)

  save(plan, edition, visits_text, folder)
  Console.print(summary.heading(plan, edition))
  Console.print(summary.coverage(plan))
  if visits_text is some(text) { Stdout.write(text) }
}

fn report(refused: Refusal) -> u8 {
  code = refused.exit_code()
  for message in refused.messages() {
    _ = io.report(code, "relays: {system.unquoted_line(message)}")
  }

  code
}

fn read_options() -> Options {
  options = cli.read<Options>("relays", reject_repeats: true)
  if repeats_strict() { fail cli.invalid("relays", "--strict was given twice") }
  options
}

// `reject_repeats` only covers the options that take a value. Any argument after -- is an operand.
fn repeats_strict() -> Bool {
  arguments = Env.args()
  end = arguments.find_where(argument => argument == "--") else arguments.size
  arguments[..end].count(argument => argument == "--strict") > 1
}

fn read_valley(file: Path) -> Valley {
  text = io.read_text(file) catch e { fail Refusal.cannot_read(e) }
  valley.parse(text) catch e { fail Refusal.invalid_valley(file.display(), e.mistakes) }
}

fn find_first(described: Valley, name: Str, file: Path) -> Site {
  described.site_named(name) else fail Refusal.unknown_first(file.display(), name)
}

fn read_old(folder: Path) -> OldFolder {
  read_old_files(folder) catch e {
    match e {
      io.Error(failure) => fail Refusal.cannot_read(failure)
      NotWhole(problem) => fail Refusal.old_is_not_whole(folder.display(), problem.message)
    }
  }
}

fn read_old_files(folder: Path) -> OldFolder {
  top_names = io.list_names(folder)

  // A folder that can be read but has no settings is just not a whole edition.
  names = if top_names.has(layout.settings_folder) {
    io.list_names(layout.settings_in(folder))
  } else {
    []
  }

  // Bytes that aren't UTF-8 do no harm in a comment, and make any other line malformed.
  files = names
    .filter(name => layout.is_settings_name(name))
    .map(name => File { name, text: io.read("{layout.settings_in(folder)}/{name}").utf8_lossy() })

  var old_folder = OldFolder {
    tables: old_files.parse_tables(files),
    cards: Map(),
    is_strict: top_names.has(layout.strict_name),
  }

  for site in old_folder.tables.sites {
    if read_card(folder, site.name) is some(contents) { old_folder.cards[site.name] = contents }
  }

  old_folder
}

fn read_card(folder: Path, site: Str) -> List<u8>? {
  io.read(layout.card_in(folder, site)) catch io.Error { reason: :missing, .. } { none }
}

fn refuse_if_inside(folder: Path, old_path: Path) {
  is_inside = io.is_within(folder, old_path) catch e { fail Refusal.cannot_create("{e}") }
  if is_inside { fail Refusal.inside_old(old_path.display()) }
}

// Returns none if there's no OLD.
fn plan_visits(plan: Plan, old_folder: OldFolder?, first: Site?) -> Text? {
  visits_file.text(plan, try old_folder, first) catch e {
    fail Refusal.unsafe_first(plan.valley.name(e.relay))
  }
}

// The folder appears whole or not at all, and never replaces one that has files in it.
fn save(plan: Plan, edition: Str, visits_text: Text?, folder: Path) {
  proved require edition == plan.edition()

  // Every file comes from this one plan, and carries its edition.
  claim before settings_file.text(its_plan, its_edition, _) {
    its_plan == plan and its_edition == edition
  }

  claim before card.text(its_plan, its_edition, _) { its_plan == plan and its_edition == edition }

  // A strict folder says so, for the next run to read, and no other does.
  claim if succeeds and plan.caution is :any_faults {
    file_trees.TreeWriter.add_file(name: layout.strict_name) returned _
  }

  claim if plan.caution is :one_fault {
    file_trees.TreeWriter.add_file(name: layout.strict_name) never called
  }

  options = system.TreeOptions {
    max_total_bytes: Size.largest(),
    mode: 0o666,
    allow_empty_target: true,
  }

  file_trees.save_tree_with(folder, options, (edit tree) => {
    for relay, site in plan.valley.sites {
      tree.add_file(
        layout.settings_place(site.name),
        fill: add => add(settings_file.text(plan, edition, relay)),
      )
      tree.add_file(layout.card_place(site.name), fill: add => add(card.text(plan, edition, relay)))
    }

    if visits_text is some(text) { tree.add_file(layout.visits_name, fill: add => add(text)) }
    if plan.caution is :any_faults {
      tree.add_file(
        layout.strict_name,
        fill: add => add("This edition was written with --strict.\n"),
      )
    }
  }) catch e {
    if e.code == "exists" { fail Refusal.already_exists(folder.display()) }
    fail Refusal.cannot_create(e.operator_message())
  }
}
