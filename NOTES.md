# Notes

## Open questions
- **Is a folder's top where its scripts are run from?** The spec doesn't say. A relative name is taken to start there, even for a script in a subfolder.
- **Does one borehole's result depend on the others?** A variable that's in both a script's input name and its output name is taken to tie the two together, so plots/BH07.png needs only raw/BH07.csv. That's wrong for a script that carries a total from one borehole to the next.

## Rules that must always hold
1. When I follow a rebuilding order, no script runs before a script that makes what it reads. If no such order exists, I'm told so, and am not given one.
2. If two scripts may write the same file, I'm told.
3. A blank that appears twice in one name stands for the same text both times.
4. A result's list of original inputs has every file that it's made from, and a file that's needed but gone is reported as missing.
5. If a script or a file name can't be worked out, I'm told. It's never passed over in silence.
6. My scripts are never run, and nothing in my folder is changed.
