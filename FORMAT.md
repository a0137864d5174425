# The format of a save, version 1
A save is these fields in order, with no padding. Every integer is big-endian. A *number* takes 8 bytes, and is signed, in two's complement.

| Field | Bytes | Holds |
|-|-|-|
| Opening mark | 8 | `89 55 4E 44 4F 0D 0A 1A` in hex |
| Version | 4 | 1, unsigned. Every version will begin with the same mark and this field. |
| Size | a number | The size of the whole save, from the mark to the checksum, with both included |
| Next id | a number | The id that the next recorded state will get |
| Visit clock | a number | No state's last visit is above it |
| Current state | a number | Its id |
| Count of states | a number | |
| States | | Oldest first, each as below |
| Count of bookmarks | a number | |
| Bookmarks | | In the order of their names, each as below |
| Checksum | 4 | The CRC-32 of all the bytes before it, unsigned. It's the one in gzip and PNG, and Python's `zlib.crc32`. |

| A state | Bytes | Holds |
|-|-|-|
| Id | a number | |
| Parent | a number | Its id, or -1 for the root |
| Last visit | a number | Its rank in the order of visits |
| Size | a number | The size of the next field, which may be 0 |
| Contents | | What the caller's conversion gave |

| A bookmark | Bytes | Holds |
|-|-|-|
| State | a number | Its id |
| Size | a number | The size of the next field, which may be 0 |
| Name | | UTF-8 |

So a save takes 64 bytes, 32 for each state and 16 for each bookmark, besides the contents and the names.

## The order of visits
Redo takes the child with the highest last visit, and if that's pruned, the next highest. The clock goes up by one when a state is recorded, and when a move climbs out of a state's branch, and that state then takes the clock as its last visit. So a branch that holds the current state needn't have the highest yet.

If you write a save and don't know the order of visits, give each state its id as its last visit, and use the next id as the clock. Redo then takes the newest child.

## What a save has to meet
A history has just one save, and anything else is refused as damaged.
- The size and the checksum are right, no count or size is negative, and the last bookmark ends where the checksum begins.
- The next id and the visit clock are each at most 2^62.
- There's at least one state. Ids are at least 0 and below the next id, and each is above the one before.
- The first state is the root. Every other state's parent comes earlier in the save.
- Each last visit is from 0 to the clock, and no two states have the same, even if they aren't siblings.
- The current state and each bookmarked one are in the save.
- Each name is valid UTF-8, and comes after the one before. Names are compared byte by byte, and one that's the beginning of another comes first.
