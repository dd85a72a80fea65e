# Promised Places in the Feed

An HTTP feed service that accepts a promoted post only when overlapping audiences leave enough
room, then paces it among ordinary posts.
