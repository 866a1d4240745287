# Reviews

## 2027-01-08, after `--keep` (d3c24cc)

**What I tried,** all through the built program:
- 8,000 random typed parts, with up to three boxes to keep and every side. No kept cube was removed, the counts matched `--out`, and `check` agreed with the "After" lines and the exit code. Turning or mirroring changed nothing. Calipers along the three axes found no new wall below the minimum over 2 x 2 cubes.
- 1,500 random meshes with a box. The box stayed solid in the saved STL, which read back with the same counts and walls. Turning the mesh and reordering its triangles changed no verdict.
- Odd and huge numbers, CR and CRLF, files that are cut short or given twice, links, a full disk, and piping the program into itself.
- Noise, 1,600 lumps, a rail 70,000 long, 80,000 triangles, and a grid of 4,000 x 4,000 x 4 (59 s).
- Ribs from 1 to 12 wide and 1 to 10 high, and necks between two boxes or two holes. Those gave the bugs.

### Bugs

**1. `hollow` makes a tall new wall that's under half the minimum, on a diagonal, and exits with 0.**

- *Input:* a block of 48 x 48 x 16 with two holes right through it along z. One has x and y from 12 to 13. The other has x from 23 to 24 and y from 20 to 21. Run `hollow --min 5 --max 10 --from top`.
- *Right answer:* the pocket for walls of 5 is withdrawn. It leaves a web between the holes' sleeves that's 2.24 thick and 11 high, between the removed cubes (17, 18) and (19, 15). SPEC.md and rule 6 both rule that out.
- *What it did:* it proposed removing 12,980 cubes, and said "walls from 5 to 6 thick" and "0 thin webs". `check` passes the saved part too. Here is z = 10, with x from 10 to 26 and y from 13 to 20:

      ##..#####oooooooo
      #########oooooooo
      #########o#######
      #################
      #################
      #######o#########
      oooooooo#########
      oooooooo#####..##

- *With `--keep`:* take a solid block of 20 x 20 x 10, and run `hollow --min 3 --max 7 --from top --keep 5,5,0,9,9,9 --keep 9,9,0,13,13,9`. The seats are joined by a web that's 1.41 thick and 7 high. It says "walls from 3 to 5 thick", and exits with 0.

README.md's "Necks" does say that both commands can miss a short slanted neck. I count this as a bug since `hollow` itself makes the neck, against a rule that must always hold. And "Keeping plastic solid" warns only of a *low* one, but height makes no difference to most: with `--min 10`, one that's 5.66 across passed at every height from 2 to 22.

**2. `check` passes a thin rib that's several cubes proud, and smaller cubes can hide it.**

- *Input:* a plate of 40 x 40 x 10, with a rib along its whole length that's 7 wide and 4 high (x from 16 to 22, z from 10 to 13). Run `check --min 9 --max 25`.
- *Right answer:* a thin web, and exit code 1. No cube in the rib's top layer at y = 20 has a ball above 7. README.md excuses only what's one cube proud, or a lip that's two high, and says that a taller rib is found.
- *What it did:* it said "walls from 10 to 11 thick" and "0 thin webs", and exited with 0. `measure` gives (19, 20, 13) a ball of 7 and a wall of 11.
- *As a mesh:* take the box from (0, 0, 0) to (6, 6, 1.6), with a rib from (2.6, 0, 1.6) to (3.4, 6, 2), which is 0.8 thick. With `--min 1.2 --max 2.5`, `--cube 0.2` finds it at its ends, but `--cube 0.1` and `--cube 0.05` pass it. README.md's advice for having such a feature checked is to use smaller cubes.

Ribs that are 5 or more cubes wide, and up to about half as high, read like this. NOTES.md's second open question touches on it, but only for ribs that are two or three high.

### For the owner to decide

These gaps are named in README.md or NOTES.md. I saw each one, and each could hurt a user.

1. **Should a low square neck between two boxes withdraw the pocket?** In a block of 24 x 24 x 14, `hollow --min 4 --max 8 --from top --keep 0,0,0,12,12,5 --keep 13,10,0,23,23,5` leaves one that's 3 across and 2 high. With `--min 10`, one that's 9 across and 5 high passes. NOTES.md calls it a bump, since it has no length, but README.md says that `hollow` holds a square neck to its true width.
2. **May kept plastic meet by just an edge?** In bug 1's small block, `--keep 5,5,0,9,9,9 --keep 10,10,0,14,14,9` leaves two seats that touch along an edge 7 high, and exits with 0. A pocket that meets a notch that way is withdrawn.
3. **Should a mesh's report warn that it can be a cube off?** With `--min 1.5 --cube 0.5`, a plate that's 1.25 thick passes, and so does a rib of 1 whose faces lie on cubes' centers. A pin that's 0.3 across and 6 high vanishes, and the part passes. A slit that's 0.3 wide vanishes too, and `hollow` proposes a pocket right across it.
4. **Should `hollow` give up sooner on a box that's too thin?** Take a mesh block of 12 x 12 x 10, with `--min 1.5 --max 4 --cube 0.1 --from top --keep 5.5,5.5,0,6.5,6.5,10`. It takes 68 s to try 26 walls in turn and withdraw them all, though a thicker wall doesn't make the kept pin any wider.
5. **Is the limit on pipes safe enough?** `cat part | walls hollow - … --out part` replaces the original without a word.
