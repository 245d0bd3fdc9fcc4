# Small Group Handouts

A command that expands a few permutations into a handout about the group that they generate.
