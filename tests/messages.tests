import ../laneclocks { Refusal }
import ../versions { UnknownRecord, UnseenVersion }

expect "{Refusal.unknown_copy(3)}" == "the clock has edits by copy 3, which hasn't been added"
expect "{Refusal.counter_full(0)}" == "the counter of copy 0 can't go any higher"
expect "{UnknownRecord { record: 7 }}" == "record 7 hasn't been added"
expect "{UnseenVersion { record: 7 }}" == "record 7 has changed since it was read"
