# Notes

## Open questions about the spec
- **What is the pipeline language?** The spec gives none, so README.md defines one. A file has one
  source, since no step joins two, and records are JSON Lines.
- **What if a step fails on a record?** Fusing changes which records a step sees, so stopping the
  whole run would make the two versions disagree, and a null would hide bad data. Here a failure
  ends only the outputs below that step, and each keeps the records that came before it. An output
  whose limit was already full hasn't failed.
- **Is the loop program for a person or a machine?** It's printed for a person, in the style of
  Python, and this tool runs it. It doesn't come with a library that would run it elsewhere.

## Rules that must always hold
1. Each output of the fused program has exactly the records of the plain one, in the same order.
2. A limit stops only its own branch. No output gets fewer records because of another output.
3. A step that several outputs use is computed once per record.
4. Records are held only for a sort or a group that some output needs, and each such buffer is
   explained.
5. The loop program that's printed is the one that was run and compared.
6. A failure is never hidden: an output that's cut short says so, and the exit code isn't 0.
