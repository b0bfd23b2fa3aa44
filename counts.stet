// The state table for a clause's count. All lists of two items or more are worded alike.

pub type Count = zero | one | many

// The counts that a stretch is worded for, or those that a list may still turn out to have.
pub table CountRange | least: Int | most: Int {
  zero               | 0          | 0
  one                | 1          | 1
  many               | 2          | 2
  one_or_many        | 1          | 2
  unknown            | 0          | 2
}

pub spec fn CountRange.has(self, count: Count) -> Bool {
  match count {
    :zero => self is :zero | :unknown
    :one => self is :one | :one_or_many | :unknown
    :many => self is :many | :one_or_many | :unknown
  }
}

pub fn CountRange.covers(self, other: CountRange) -> Bool {
  claim result == Count.all.all(count => @has(count) or not other.has(count))

  @least <= other.least and other.most <= @most
}

pub fn CountRange.overlaps(self, other: CountRange) -> Bool {
  claim result == Count.all.any(count => @has(count) and other.has(count))

  @least <= other.most and other.least <= @most
}

// What a clause can learn: another item has text, its list has ended, or it can wait no longer.
pub type CountEvent = item | list_end | give_up

pub table next_range(range: CountRange, event: CountEvent) -> CountRange {
  :unknown                 | :item     => :one_or_many
  :one_or_many             | :item     => :many
  :unknown                 | :list_end => :zero
  :one_or_many             | :list_end => :one
  :unknown or :one_or_many | :give_up  => :many
  _                        | _         => range
}

// A count that has been ruled out stays so, even by a guess. So no text has to be taken back.
pub proof fn counts_only_narrow(range: CountRange, event: CountEvent) {
  claim range.covers(next_range(range, event))
}
