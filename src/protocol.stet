// The lines that clients and the broker send. README.md describes the protocol.
import ./clips { Label }
import ./orders { Order, Plays, Rank }
import ./player { Output }
import ./units { FrameNumber, FrameSize, Length, Limit, Name, Names }

pub const max_line_size = 8 << 10
pub const skip_message = "SKIP\n"
pub const end_message = "END\n"

// A connection's first line, which says who is calling.
pub type Greeting = studio(token: Text) | listen(name: Name, region: Name)

// What the studio may send once it has signed in.
pub type Command =
  | put_clip(Label)
  | remove_clip(Name)
  | list_clips
  | put_order(clip: Name, order: Order)
  | cancel_order(clip: Name)
  | list_orders
  | total_plays(clip: Name)
  | listener_plays(clip: Name, listener: Name)
  | start_show(FrameSize)

// What the studio may send while it's on the air.
pub type Cue =
  | frame(number: FrameNumber, is_entry: Bool)
  | start_break(Length)
  | extend_break(Length)
  | resume
  | end_show

pub fn parse_greeting(line: [u8]) -> Greeting? {
  match (try line.utf8()).words().list() {
    ["STUDIO", token] => :studio(token)
    ["LISTEN", name, region] => :listen(try Name.of(name), try Name.of(region))
    else => none
  }
}

pub fn parse_command(line: [u8]) -> Command? {
  match (try line.utf8()).words().list() {
    ["CLIP", name, frames, frame_size, limit, regions, groups] => :put_clip(Label {
      name: try Name.of(name),
      frames: try Length.of(try frames.parse_digits(10)),
      frame_size: try FrameSize.of(try frame_size.parse_digits(10)),
      limit: try Limit.of(try limit.parse_digits(10)),
      regions: try parse_names(regions, empty: "*"),
      groups: try parse_names(groups, empty: "-"),
    })
    ["REMOVE", name] => :remove_clip(try Name.of(name))
    ["CLIPS"] => :list_clips
    ["ORDER", clip, total, per_show, rank] => :put_order(try Name.of(clip), Order {
      total: try Plays.of(try total.parse_digits(10)),
      per_show: try Limit.of(try per_show.parse_digits(10)),
      rank: try Rank.of(try rank.parse_digits(10)),
    })
    ["CANCEL", clip] => :cancel_order(try Name.of(clip))
    ["ORDERS"] => :list_orders
    ["PLAYS", clip] => :total_plays(try Name.of(clip))
    ["PLAYS", clip, listener] => :listener_plays(try Name.of(clip), try Name.of(listener))
    ["START", frame_size] => :start_show(try FrameSize.of(try frame_size.parse_digits(10)))
    else => none
  }
}

pub fn parse_cue(line: [u8]) -> Cue? {
  match (try line.utf8()).words().list() {
    ["FRAME", number] => :frame(try FrameNumber.of(try number.parse_digits(10)), false)
    ["ENTRY", number] => :frame(try FrameNumber.of(try number.parse_digits(10)), true)
    ["BREAK", length] => :start_break(try Length.of(try length.parse_digits(10)))
    ["EXTEND", frames] => :extend_break(try Length.of(try frames.parse_digits(10)))
    ["RESUME"] => :resume
    ["END"] => :end_show
    else => none
  }
}

// Reads names with commas between them, or the word `empty` for a list that has none.
fn parse_names(text: Str, empty: Str) -> Names? {
  var names = List<Name>()
  if text != empty {
    for word in text.split(',') { names.push(try Name.of(word)) }
  }

  Names.of(names)
}

// Writes a label as the CLIP command takes it.
pub fn format_label(label: Label) -> Text {
  regions = format_names(label.regions, empty: "*")
  groups = format_names(label.groups, empty: "-")
  "{label.name} {label.frames} {label.frame_size} {label.limit} {regions} {groups}"
}

fn format_names(names: Names, empty: Str) -> Text {
  if names.is_empty() { empty } else { names.join(",") }
}

// Writes an order as the ORDER command takes it.
pub fn format_order(clip: Name, order: Order) -> Text {
  "{clip} {order.total} {order.per_show} {order.rank}"
}

// The bytes that README.md promises a listener.
spec fn message(output: Output) -> [u8] {
  match output {
    :show_frame(frame) => if frame.is_entry {
      header("ENTRY ", frame.number, frame.audio.size) + "\n".bytes + frame.audio
    } else {
      header("FRAME ", frame.number, frame.audio.size) + "\n".bytes + frame.audio
    }
    :clip_frame(number, clip, index) => {
      size = clip.label.frame_size
      header("CLIP ", number, size)
        + " ".bytes
        + clip.label.name.bytes
        + " ".bytes
        + signed_decimal(index + 1)
        + "/".bytes
        + signed_decimal(clip.label.frames)
        + "\n".bytes
        + (clip.audio.slice(index * size, (index + 1) * size) else [])
    }
    :padding(number, audio) => header("PAD ", number, audio.size) + "\n".bytes + audio
    :end => "END\n".bytes
  }
}

spec fn header(kind: [u8], number: Int, size: Int) -> [u8] {
  kind + signed_decimal(number) + " ".bytes + signed_decimal(size)
}

// Adds a message for a listener to `out`.
pub fn write_output(edit out: List<u8>, output: Output) {
  claim out == old out + message(output)

  match output {
    :show_frame(frame) => {
      write_frame(
        edit out,
        if frame.is_entry { "ENTRY" } else { "FRAME" },
        frame.number,
        frame.audio,
      )
    }
    :clip_frame(number, clip, index) => {
      place = " {clip.label.name} {index + 1}/{clip.label.frames}"
      write_frame(edit out, "CLIP", number, clip.frame(index), place)
    }
    :padding(number, audio) => write_frame(edit out, "PAD", number, audio)
    :end => out.extend(end_message)
  }
}

fn write_frame(edit out: List<u8>, kind: Str, number: FrameNumber, audio: [u8], detail: Str = "") {
  out.extend("{kind} {number} {audio.size}{detail}\n")
  out.extend(audio)
}
