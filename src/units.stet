// The numbers that every other module counts in.
import printf

// A petabyte, far above any donated allowance. Sums of such amounts fit in an Int.
pub const max_amount = 1_000_000_000_000_000

// A number of bytes.
pub type Amount = Int where 0 <= it <= max_amount

// Shows bytes as hosts bill them, in powers of 1,000.
pub fn size_text(bytes: Int) -> Text { printf.format_size(bytes, :decimal) }

expect size_text(1_500_000_000) == "1.5 GB"

// Mirrors and files are numbered from 0, in the scenario's order.
pub type MirrorId = distinct Int
pub type FileId = distinct Int

// Bytes a second.
pub type Speed = Int where 1 <= it <= max_amount

// Rounds up to a whole second.
pub fn transfer_time(bytes: Amount, speed: Speed) -> Duration {
  claim result == Duration.from_seconds((bytes + speed - 1) / speed)

  Duration.from_seconds(bytes.ceil_div(speed))
}

expect transfer_time(101, 10) == 11s
