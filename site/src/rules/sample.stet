// The town that the page opens with.
import ./network { Network }
import ./notation { read_network }

const alderwick_text: Str = embed "alderwick.txt"

pub const alderwick: Network = read_network(alderwick_text) catch _ { panic("the sample is valid") }
