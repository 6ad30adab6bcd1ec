// What passes between the caller and either end of a transfer.

// What the caller saw on the line.
pub type Event =
  // What came from a mark up to a terminator. The library verifies the check. Don't report what
  // comes between packets, such as a prompt or a blank line, since it would count as damage.
  | packet([u8])
  // The caller already knows that a packet is bad, as from a parity error or a full buffer.
  | damaged
  // No packet has been arriving for `timeout_seconds`. Stray bytes shouldn't put this off.
  | timeout

// What happens to the current file. A sender gives only `nothing`, `complete` and `interrupted`.
pub type FileAction =
  | nothing
  // A file begins. The name is just as the other end sent it, so don't trust it as a path.
  | open(List<u8>)
  // Append these bytes to the file.
  | store(List<u8>)
  // The receiver has all of the file.
  | complete
  // The file ended early, so what was stored is only part of it.
  | interrupted

// What the caller has to do: first `file`, and then send `packet`, which may be empty. If the first
// can't be done, cancel the transfer instead, since the packet would say that it was done.
pub data Step { file: FileAction = :nothing, packet: List<u8> = [] }

// What an end is waiting for.
pub type Status =
  // A sender's caller should start it.
  | needs_start
  // Report the next event on the line.
  | needs_event
  // A sender's caller should begin the next file, or finish.
  | needs_file
  // A sender's caller should supply more of the file, or end it.
  | needs_data
  | finished
  | stopped(Problem)

// Why a transfer stopped.
pub type Problem =
  | too_many_retries
  | canceled
  // The other end stopped, with this message. Whatever wasn't printable ASCII is a question mark.
  | other_end(Text)
  // The receiver asked for no more files.
  | declined
  | unusable_offer
  | unexpected_packet
  // The file has a byte above 127, which neither the line nor a prefix can carry.
  | eighth_bit_unavailable
  // The sender started again with other features, and might go by the answer to its earlier offer.
  | changed_offer
  // The two ends have different terms, as after damage to an opening packet, or a restart.
  | mismatched_terms

// Describes the problem to a person.
export fn Problem.message(self) -> Text {
  match self {
    :too_many_retries => "too many retries"
    :canceled => "canceled"
    :other_end(message) => "the other end stopped: {message}"
    :declined => "the receiver declined the rest of the batch"
    :unusable_offer => "unusable offer"
    :unexpected_packet => "unexpected packet"
    :eighth_bit_unavailable => "can't send 8-bit data without an eighth-bit prefix"
    :changed_offer => "the offer changed, so start both ends again"
    :mismatched_terms => "the terms differ, so start both ends again"
  }
}
