// Why a draft is refused.

part of plan

pub type Problem =
  | repeated_event(Text)
  | repeated_vendor(Text)
  | unknown_event(name: Text, named_by: Text)
  | no_start(event: Text)
  | shortest_too_long(event: Text)
  | no_events(vendor: Text)
  | cycle(events: List<Text>)
  | too_late(event: Text)
  | too_many_contracts

pub Problem is Shown {
  fn text(self) -> Text {
    match self {
      :repeated_event(name) => "two events are named \"{name}\""
      :repeated_vendor(name) => "two contracts are with \"{name}\""
      :unknown_event(name, named_by) => "\"{named_by}\" refers to \"{name}\", which isn't an event"
      :no_start(event) => "\"{event}\" needs a time to start `at`, or an event to come `after`"
      :shortest_too_long(event) => "\"{event}\" has a `shortest_minutes` above its `minutes`"
      :no_events(vendor) => "the contract with \"{vendor}\" names no events"
      :cycle(events) => "these events wait for each other: {events.join(", ")}"
      :too_late(event) => "\"{event}\" ends more than a week after the wedding day begins"
      :too_many_contracts => "there are more than {max_contracts} contracts"
    }
  }
}
