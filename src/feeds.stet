// Everything that each consumer has been told, or is yet to be, oldest first. A feed only grows, so
// a message's position identifies it, and a consumer can resume from any point.
must not panic

import ./fields { Name, VersionId }

pub type Message = batch(VersionId) | superseded(VersionId)

pub type Feeds { messages: Map<Name, List<Message>> = Map() }

pub fn Feeds.new() -> Feeds { Feeds {} }

pub fn Feeds.of(self, consumer: Name) -> [Message] { @messages.get(consumer) else [] }

pub spec fn Feeds.times_told(self, consumer: Name, message: Message) -> Int {
  @of(consumer).count(each => each == message)
}

pub fn Feeds.post(edit self, consumer: Name, message: Message) {
  claim @of(consumer) == (old self).of(consumer) + [message]
  claim every other: Name { other == consumer or @of(other) == (old self).of(other) }

  @messages.get_or_insert(consumer, []).push(message)
}
