// The words that `send` prints for each notice.
part of notices

Details is Shown {
  fn text(self) -> Text {
    var summary = "{@stretch()}"
    if not @closed.is_empty() {
      summary.add(", closed {@closed.map(part => "{part}").join(" and ")}")
    }

    if @delay_minutes is some(minutes) { summary.add(", {minutes} min") }
    if @cause is some(cause) { summary.add(", {cause}") }
    summary
  }
}

pub Notice is Shown {
  fn text(self) -> Text {
    match self {
      :new(new) => "new incident at {new.details}"
      :update(update) => "#{update.id} is now {update.details}"
      :merge(merge) => {
        absorbed = merge.absorbs.map(id => "#{id}").join(" and ")
        "#{merge.id} absorbs {absorbed}, and is now {merge.details}"
      }
      :split(split) => "split from #{split.parent} at {split.details}"
      :all_clear(all_clear) => "#{all_clear.id} is all clear"
    }
  }
}
