// What the screens can say of a loan. It may have several statuses at once.
import json { Json }

// A booking is over once it can no longer be collected. All of a loan's statuses have one phase.
pub type Phase = booked | out | over

// A table's Status column sorts in this order.
pub table Status  | phase: Phase {
  upcoming        | :booked
  ready           | :booked  // It can be handed over now.
  held            | :booked  // It waits for her to lift a seal.
  no_copy         | :booked  // Its copy is late or withdrawn, and no other can take its place yet.
  awaits_her_copy | :booked  // A copy could be handed over, but for another that she still has.
  out             | :out
  recalled        | :out  // She has it, and it has since become sealed for her.
  overdue         | :out
  returned        | :over
  lost            | :over
  missed          | :over
  canceled        | :over
}

// A page that was opened before a deploy knows these two by the names that they had then.
pub Status is Json {
  no_copy as "delayed"
  awaits_her_copy as "blocked"
}

pub fn phase_of(statuses: [Status]) -> Phase {
  (statuses.first() else panic("every loan has a status")).phase
}
