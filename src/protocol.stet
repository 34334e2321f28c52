// The lines that clients and the broker send. README.md describes the protocol.
import ./clips { Label }
import ./units { FrameSize, Length, Limit, Name, Names }

pub const max_line_size = 8 << 10

// A connection's first line, which says who is calling.
pub type Greeting = studio(token: Text)

// What the studio may send once it has signed in.
pub type Command = put_clip(Label) | remove_clip(Name) | list_clips

pub fn parse_greeting(line: [u8]) -> Greeting? {
  match (try line.utf8()).words().list() {
    ["STUDIO", token] => :studio(token)
    else => none
  }
}

pub fn parse_command(line: [u8]) -> Command? {
  match (try line.utf8()).words().list() {
    ["CLIP", name, frames, frame_size, limit, regions, groups] => :put_clip(Label {
      name: try Name.of(name),
      frames: try Length.of(try frames.parse_digits(10)),
      frame_size: try FrameSize.of(try frame_size.parse_digits(10)),
      limit: try Limit.of(try limit.parse_digits(10)),
      regions: try parse_names(regions, empty: "*"),
      groups: try parse_names(groups, empty: "-"),
    })
    ["REMOVE", name] => :remove_clip(try Name.of(name))
    ["CLIPS"] => :list_clips
    else => none
  }
}

// Reads names with commas between them, or the word `empty` for a list that has none.
fn parse_names(text: Str, empty: Str) -> Names? {
  var names = List<Name>()
  if text != empty {
    for word in text.split(',') { names.push(try Name.of(word)) }
  }

  Names.of(names)
}

// Writes a label as the CLIP command takes it.
pub fn format_label(label: Label) -> Text {
  regions = format_names(label.regions, empty: "*")
  groups = format_names(label.groups, empty: "-")
  "{label.name} {label.frames} {label.frame_size} {label.limit} {regions} {groups}"
}

fn format_names(names: Names, empty: Str) -> Text {
  if names.is_empty() { empty } else { names.join(",") }
}
