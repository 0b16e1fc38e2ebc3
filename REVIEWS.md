# Reviews

## 2027-01-08, of dc304c3

**No bug found.**

I tried the built page in Chromium, in real time, by mouse, touch and keyboard:

- **Reordering on a trellis:** between all six turns, moving the bather and those who had been in, by tapping a handle, and with a second finger while the water ran. Also Escape, Enter and Finish in the middle of a move, and five small screens.
- **Wires:** 219 words, with every letter and digit, at the smallest and largest sizes and pushed into the corners. Also odd text, and shortcuts typed in the word's box.
- **Undo:** 26 random strokes of every kind and a digging up, then a reload, Undo to the start and Redo to the end. Every pixel came back at every step.
- **Keeping it:** two tabs, one of them halfway round a ring. A browser killed just after a stroke, a kept packet cut short, and a packet that filled the browser's storage.

### For the owner to decide

None of these breaks a rule as you gave it, but each could hurt. The worst is first.

1. **Digging up a packet that has outgrown storage loses even the part that was kept.** I kept 143 sowings of the word 888 at its largest, which filled storage, and sowed two more. The page said "Your changes couldn't be saved on this device." I chose "Dig it all up", and that warning went away. After a reload the packet was empty, and Undo was off. You said that the present picture comes first, but here it was empty. Should there be a notice, or should the 143 stay?
2. **A half-watered trellis is easy to lose.** Choose Frame, hold still for a second, and lift. Undo, Escape or a reload discards it without asking, and Redo is off. You asked for that, but Escape now also calls off moving a row. One press does only that. If it's held until it repeats, it abandons the stroke too. Should Redo bring back an abandoned trellis?
3. **Undoing too far is final after a reload.** Sow three strokes, dig them up, reload, Undo four times, and reload again. Undo and Redo are both off, and the strokes are gone. README.md gives this limit. Should Redo outlast a visit?
4. **With two pauses in one turn, the bloom grows at neither.** Choose Frame at its largest. Hold still for a second at the top left corner, go to just before the "2", hold for another second, and Finish. Grandmother's water fell at (36, 36) and (449, 36), and her rose is at about (245, 36), where none did. Freehand does the same. Is that "where its hot water fell", or should it take the longer pause?
5. **The smallest words can't be read.** With Border and Size at its least, HI with a two-second pause is wholly hidden by the rose and the faces, and MUM with only a tap is mostly hidden. README.md gives this limit. Should the slider stop sooner for a word?
