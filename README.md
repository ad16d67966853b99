# Lights Along the Coast

An HTTP service for a cooperative game. Players restore lighthouses and choose their flash
patterns, and simulated sailors have to work out which light they're seeing.
