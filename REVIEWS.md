# Reviews

## 2027-01-08, after `--keep` (d3c24cc)

**What I tried,** all through the built program:
- 8,000 random typed parts, with up to three boxes to keep and every side. No kept cube was removed, the counts matched `--out`, and `check` agreed with the "After" lines and the exit code. Turning or mirroring changed nothing. Calipers along the three axes found no new wall below the minimum over 2 x 2 cubes.
- 1,500 random meshes with a box. The box stayed solid in the saved STL, which read back with the same counts and walls. Turning the mesh and reordering its triangles changed no verdict.
- Odd and huge numbers, CR and CRLF, files that are cut short or given twice, links, a full disk, and piping the program into itself.
- Noise, 1,600 lumps, a rail 70,000 long, 80,000 triangles, and a grid of 4,000 x 4,000 x 4 (59 s).
- Ribs from 1 to 12 wide and 1 to 10 high, and necks between two boxes or two holes. Those gave the bugs.

### Bugs

**1. `hollow` makes a tall new wall that's under half the minimum, on a diagonal, and exits with 0.**

- *Input:* a block of 48 x 48 x 16 with two holes right through it along z. One has x and y from 12 to 13. The other has x from 23 to 24 and y from 20 to 21. Run `hollow --min 5 --max 10 --from top`.
- *Right answer:* the pocket for walls of 5 is withdrawn. It leaves a web between the holes' sleeves that's 2.24 thick and 11 high, between the removed cubes (17, 18) and (19, 15). SPEC.md and rule 6 both rule that out.
- *What it did:* it proposed removing 12,980 cubes, and said "walls from 5 to 6 thick" and "0 thin webs". `check` passes the saved part too. Here is z = 10, with x from 10 to 26 and y from 13 to 20:

      ##..#####oooooooo
      #########oooooooo
      #########o#######
      #################
      #################
      #######o#########
      oooooooo#########
      oooooooo#####..##

- *With `--keep`:* take a solid block of 20 x 20 x 10, and run `hollow --min 3 --max 7 --from top --keep 5,5,0,9,9,9 --keep 9,9,0,13,13,9`. The seats are joined by a web that's 1.41 thick and 7 high. It says "walls from 3 to 5 thick", and exits with 0.

README.md's "Necks" does say that both commands can miss a short slanted neck. I count this as a bug since `hollow` itself makes the neck, against a rule that must always hold. And "Keeping plastic solid" warns only of a *low* one, but height makes no difference to most: with `--min 10`, one that's 5.66 across passed at every height from 2 to 22.

**2. `check` passes a thin rib that's several cubes proud, and smaller cubes can hide it.**

- *Input:* a plate of 40 x 40 x 10, with a rib along its whole length that's 7 wide and 4 high (x from 16 to 22, z from 10 to 13). Run `check --min 9 --max 25`.
- *Right answer:* a thin web, and exit code 1. No cube in the rib's top layer at y = 20 has a ball above 7. README.md excuses only what's one cube proud, or a lip that's two high, and says that a taller rib is found.
- *What it did:* it said "walls from 10 to 11 thick" and "0 thin webs", and exited with 0. `measure` gives (19, 20, 13) a ball of 7 and a wall of 11.
- *As a mesh:* take the box from (0, 0, 0) to (6, 6, 1.6), with a rib from (2.6, 0, 1.6) to (3.4, 6, 2), which is 0.8 thick. With `--min 1.2 --max 2.5`, `--cube 0.2` finds it at its ends, but `--cube 0.1` and `--cube 0.05` pass it. README.md's advice for having such a feature checked is to use smaller cubes.

Ribs that are 5 or more cubes wide, and up to about half as high, read like this. NOTES.md's second open question touches on it, but only for ribs that are two or three high.

### For the owner to decide

These gaps are named in README.md or NOTES.md. I saw each one, and each could hurt a user.

1. **Should a low square neck between two boxes withdraw the pocket?** In a block of 24 x 24 x 14, `hollow --min 4 --max 8 --from top --keep 0,0,0,12,12,5 --keep 13,10,0,23,23,5` leaves one that's 3 across and 2 high. With `--min 10`, one that's 9 across and 5 high passes. NOTES.md calls it a bump, since it has no length, but README.md says that `hollow` holds a square neck to its true width.
2. **May kept plastic meet by just an edge?** In bug 1's small block, `--keep 5,5,0,9,9,9 --keep 10,10,0,14,14,9` leaves two seats that touch along an edge 7 high, and exits with 0. A pocket that meets a notch that way is withdrawn.
3. **Should a mesh's report warn that it can be a cube off?** With `--min 1.5 --cube 0.5`, a plate that's 1.25 thick passes, and so does a rib of 1 whose faces lie on cubes' centers. A pin that's 0.3 across and 6 high vanishes, and the part passes. A slit that's 0.3 wide vanishes too, and `hollow` proposes a pocket right across it.
4. **Should `hollow` give up sooner on a box that's too thin?** Take a mesh block of 12 x 12 x 10, with `--min 1.5 --max 4 --cube 0.1 --from top --keep 5.5,5.5,0,6.5,6.5,10`. It takes 68 s to try 26 walls in turn and withdraw them all, though a thicker wall doesn't make the kept pin any wider.
5. **Is the limit on pipes safe enough?** `cat part | walls hollow - … --out part` replaces the original without a word.

## 2027-01-09, the same code again (a1a35a8)

The code hasn't changed, so all of the above still stands. I looked at molded shapes, larger minimums, hollows with no `--keep`, and the slices.

**What I tried,** all through the built program:
- Fillets, chamfers, draft, discs, hinges at an angle, drilled floors and holes near an edge, through `check`. Only tilted sharp edges, which README.md names, and narrow V-grooves read far off. See question 9.
- 2,000 random parts made of boxes, rods and balls, each hollowed three times over from random sides, with and without `--wall`. The slices, the spots' order and sizes, the counts removed and the exit codes all agreed with `measure`, and nothing broke off.
- Calipers on 3,000 random blocks with bosses, pits, cross holes and overhangs, with `--min` from 3 to 9, and on 4,600 plates with a groove or a step. Those gave the bug.
- Steps, recesses, bosses, counterbores, chamfers and slopes on the side that the pocket opens on.
- A ball, a cone, a shell, a tilted slab and 29 rings, in grids of 2 to 8 million cubes, and a disc of 200,000 long slivers. Each took under 8 s to check.
- Meshes that are two-sided or partly inside out, UTF-16, odd names for `--out`, and a report to a full disk. Nothing gave a panic.

### Bugs

**3. With no `--keep`, `hollow` makes a rib that's under half the minimum, square to the grid, and exits with 0.**

- *Input:* a plate of 72 x 40 x 18, with a groove along the whole of its underside that's 3 wide and 3 deep (x from 35 to 37, z from 0 to 2). Run `hollow --min 12 --max 17 --from top`.
- *Right answer:* no such pocket is offered. It leaves a new rib over the groove that's 5 thick, 3 high and 16 long, with removed cubes on both sides. SPEC.md and rule 6 rule that out, and none of README.md's limits covers it. The program itself calls such a rib a new wall when `--keep` makes it: in a solid plate of 72 x 40 x 16, `--min 12 --max 15 --from top --keep 34,0,0,38,39,17` withdraws the pockets that leave one 5 thick and 2 to 4 high.
- *What it did:* it proposed removing 3,648 cubes, and said "walls from 12 to 15 thick" and "0 thin webs". `check` passes the saved part too, where `measure` gives (36, 20, 17) a ball of 5 and a wall of 12.08. Here is y = 20, with x from 22 to 50 and z from 17 down to 11:

      oooooooooooo#####oooooooooooo
      oooooooooooo#####oooooooooooo
      oooooooooooo#####oooooooooooo
      ooooooooo###########ooooooooo
      ooooooo###############ooooooo
      ooooo###################ooooo
      #############################

- *As a mesh:* the same plate at a tenth of the size, with `--min 1.2 --max 1.7 --cube 0.1`, gets a rib that's 0.7 thick and 0.2 high, and exits with 0.

This is the kind of rib that `check` passes in bug 2, but here the part had none until `hollow` made it. Of the grooved plates, 382 were left with a rib below the minimum that's two or more high. A cross hole under a shallow pocket, or an overhang above one, can leave one too.

### For the owner to decide

Each of these follows from a rule in README.md or NOTES.md. I saw each one, and each could hurt a user.

6. **Should a small step on the chosen side rule out every hollow?** Take a block of 80 x 60 x 40 whose top is 2 lower for x from 40 on, and run `hollow --min 6 --max 12 --from top`. All eight pockets are withdrawn, since each leaves a fin under the step that's 1 thick and up to 34 high. Yet a plain cup with walls of 6 passes `check`.
   - Steps from 2 to 6 deep all get no hollow, though 1 and 7 get one. A wide recess or a round boss of those heights gets none either.
   - Smaller cubes make it worse. A mesh block of 30 x 20 x 10, with half its top raised by 0.5, is hollowed with `--min 1.5 --max 3 --cube 0.5`. With `--cube 0.25` it gets no hollow, and `--cube 0.1` takes 96 s to give none.
7. **Should a mesh's lips get the extra half cube that its first wall does?** Merge the boxes from (0, 0, 0) to (30, 20, 10) and to (14.76, 20, 12), and run `hollow --min 1.5 --max 3 --cube 0.5 --from top`. The pocket ends at x = 13.5, so the real lip is 1.26 thick and 2 high. It says "for walls of 2" and "walls from 1.5 to 2.5 thick", and exits with 0.
8. **Should a mesh with one body inside out be refused, or warned of?** Where it overlaps another, the two cancel, though README.md says that bodies that overlap merge. Take the boxes from (0, 0, 0) to (10, 10, 10) and from (2, 2, 2) to (8, 8, 14). `check --min 1.5 --max 7 --cube 0.5` finds a lump that's 10 thick. With the second box's triangles reversed, as a mirrored copy's can be, it passes with "walls from 2 to 4 thick".
9. **Should the steps at the bottom of a narrow V-groove count as thin webs?** Take a mesh plate of 20 x 20 x 6, with a V-groove across its middle that's 1.6 wide and 3 deep. It passes `check --min 2 --max 8 --ratio 9 --cube 0.5`. Turned 30 degrees about z, it fails with six thin webs of about 1.5 along the groove's bottom, where there's 3 of solid plastic below. Smaller cubes make those read thinner, 0.75 with `--cube 0.25` and 0.375 with 0.125. Grooves of 45 degrees or wider had none.
