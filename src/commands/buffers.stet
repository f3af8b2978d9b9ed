// A pool of buffers for answers, which the cores share.

// Buffers whose answers have been printed. The last one in is the likeliest to be in a cache.
pub data SpareBuffers { buffers: List<List<u8>> = [] }

fn SpareBuffers.borrow(edit self) -> List<u8> { @buffers.pop() else [] }
fn SpareBuffers.give_back(edit self, take buffer: List<u8>) { @buffers.push(buffer) }

pub locked port Spares = SpareBuffers { borrow, give_back }
