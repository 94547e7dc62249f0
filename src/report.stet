// Lays out what the commands print.
import printf
import unicode
import ./gyms { Gym }
import ./loading { Loading, Plates }
import ./weights { show }

fn heading(title: Str) -> Text {
  safe = printf.replace_control_chars(title)
  "{safe}\n{"=".repeat(unicode.display_width(safe))}\n"
}

fn plates_text(plates: Plates) -> Text {
  if plates.count == 1 { show(plates.weight) } else { "{plates.count}x{show(plates.weight)}" }
}

fn each_end_text(built: Loading) -> Text {
  if built.each_end.is_empty() { return "empty" }
  built.each_end.map(plates => plates_text(plates)).join(" + ")
}

// Lists every load that each of the gym's kinds of bar can make.
pub fn loads(gym: Gym) -> Text {
  prefix = if gym.name.is_empty() { "" } else { "{gym.name}: " }
  if gym.bars.is_empty() { return heading("{prefix}no bars") }

  gym.bar_kinds()
    .map(kind => {
      var rows: List<List<Text>> = [["Load", "Bar", "Each end"]]
      for built in gym.loadings(kind) {
        rows.push([show(built.total), show(built.bar), each_end_text(built)])
      }

      heading("{prefix}{kind}") + unicode.format_table(rows, [:right, :right])
    })
    .join("\n")
}
