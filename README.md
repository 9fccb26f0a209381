# scenes

Finds the stretches of an episode that audiences skip, replay or abandon, from the total plays of each second.
