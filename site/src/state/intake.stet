// Takes in the SVGs that a designer pastes or drops, and sorts them against the set as it changes.
import html
import ../art/pasted
import ../art/readings { Readings }
import ../art/svg_refusals { is_cut_short, max_source_bytes }
import ../art/unreadable { Unreadable }
import ../rules/batch { Entry, sort_batch }
import ../rules/icon_set { IconSet }
import ../rules/naming { Arrival, name_from_file }
import ./workspace

// `text` is what has been pasted, and `on.read` is sent what files add to it.
pub helper intake(text: Str, on.read: Text) {
  // Why each file that couldn't go into the text was refused, by the name that it gives its icon.
  pub var refused_files = Map<Text, Text>()
  var known = Readings()
  live found = pasted.icons_in(text)
  live sources = sources_to_read(workspace.set, @found)
  pub live readings = @known.of(@sources)
  pub live entries = sorted(workspace.set, @found, @refused_files, @readings)
  pub live is_reading = read_files.running

  // With this, a keystroke reads only the SVG that it changes.
  task keep_readings {
    restart on @sources

    @known = @readings
  }

  // Each change to the text has all of it searched again, so the files are added in one go.
  pub action read_files(files: List<File>) {
    queue if running

    for file in files {
      _ = @refused_files.swap_remove(name_from_file(Files.name(file)))
    }

    var contents = ""
    for file in files {
      contents += await labeled_contents(file) catch e {
        @refused_files[name_from_file(Files.name(file))] = e.reason
        continue
      }
    }

    await on.read(contents)
  }

  pub fn forget_refused_files() { @refused_files.clear() }
}

// It fails if the file can't go into the text. One that's cut short would swallow those after it.
fn labeled_contents(file: File) -> Text {
  name = Files.name(file)
  if Files.size(file) <= max_source_bytes and await Files.read_text(file) is some(text) {
    if is_cut_short(html.tokens(text)) { fail Unreadable { reason: "{name} is cut short." } }
    labeled = pasted.labeled(name_from_file(name), text)
    if not labeled.is_empty() { return labeled }
  }

  fail Unreadable { reason: "{name} isn’t an SVG of {max_source_bytes / 1000} KB or less." }
}

// What was pasted, and every drawing that it may be compared with.
fn sources_to_read(set: IconSet, found: [Arrival]) -> List<Text> {
  names = Set.of(found.map(icon => copy icon.name))
  var sources = found.map(icon => copy icon.source)
  for _, icon in set.icons {
    if names.has(icon.name) { sources.extend(icon.versions) }
  }

  sources
}

fn sorted(
  set: IconSet,
  found: [Arrival],
  refused_files: Map<Text, Text>,
  readings: Readings,
) -> List<Entry> {
  unread =
    refused_files.map((name, problem) => Arrival { name, is_named: true, source: "", problem })
  read_in = found.map(it => Arrival { ..it, problem: readings.problem_with(it.source) })
  sort_batch(set, unread + read_in, (saved, incoming) => readings.is_same(saved, incoming))
}
