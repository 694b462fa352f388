# Who Stays on the Waterfront

A library, written in Stet and called from Go, that advances a redeveloping harbor district a quarter at a time.
