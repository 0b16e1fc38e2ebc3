# Reviews

## 2027-01-08, of dc304c3

**No bug found.**

I tried the built page in Chromium, in real time, by mouse, touch and keyboard:

- **Reordering on a trellis:** between all six turns, moving the bather and those who had been in, by tapping a handle, and with a second finger while the water ran. Also Escape, Enter and Finish in the middle of a move, and five small screens.
- **Wires:** 219 words, with every letter and digit, at the smallest and largest sizes and pushed into the corners. Also odd text, and shortcuts typed in the word's box.
- **Undo:** 26 random strokes of every kind and a digging up, then a reload, Undo to the start and Redo to the end. Every pixel came back at every step.
- **Keeping it:** two tabs, one of them halfway round a ring. A browser killed just after a stroke, a kept packet cut short, and a packet that filled the browser's storage.

### For the owner to decide

None of these breaks a rule as you gave it, but each could hurt. The worst is first.

1. **Digging up a packet that has outgrown storage loses even the part that was kept.** I kept 143 sowings of the word 888 at its largest, which filled storage, and sowed two more. The page said "Your changes couldn't be saved on this device." I chose "Dig it all up", and that warning went away. After a reload the packet was empty, and Undo was off. You said that the present picture comes first, but here it was empty. Should there be a notice, or should the 143 stay?
2. **A half-watered trellis is easy to lose.** Choose Frame, hold still for a second, and lift. Undo, Escape or a reload discards it without asking, and Redo is off. You asked for that, but Escape now also calls off moving a row. One press does only that. If it's held until it repeats, it abandons the stroke too. Should Redo bring back an abandoned trellis?
3. **Undoing too far is final after a reload.** Sow three strokes, dig them up, reload, Undo four times, and reload again. Undo and Redo are both off, and the strokes are gone. README.md gives this limit. Should Redo outlast a visit?
4. **With two pauses in one turn, the bloom grows at neither.** Choose Frame at its largest. Hold still for a second at the top left corner, go to just before the "2", hold for another second, and Finish. Grandmother's water fell at (36, 36) and (449, 36), and her rose is at about (245, 36), where none did. Freehand does the same. Is that "where its hot water fell", or should it take the longer pause?
5. **The smallest words can't be read.** With Border and Size at its least, HI with a two-second pause is wholly hidden by the rose and the faces, and MUM with only a tap is mostly hidden. README.md gives this limit. Should the slider stop sooner for a word?

## 2027-01-08, of 41c5660

**Three bugs found.** Each needs an uncommon case, and none harms a packet that's kept and can be read.

I tried the built page in Chromium, where the last review hadn't looked:

- **Frost against the paint:** late frosts of up to 12 steps on a ring, a frame and nine words, at several sizes and spacings.
- **Screens:** whether the picture shifts under the hand, in 16 windows, and what the tank's panel covers, on 20 touch screens. Also dark mode, a change of zoom, and a processor six times slower.
- **Input:** a pen, the right button during a stroke, lifting outside the picture, the end of the hose, and drawing with the whole page selected. Also Ctrl+Z with Caps Lock, with a Russian keyboard, and just after its button has gone.
- **Keeping it:** storage that's forbidden, Back after another tab has drawn, a crash just after Undo, three tabs opened after a crash, and a large packet that's damaged.
- **Earlier versions:** packets drawn in builds of 300f407 and c55ef39 come back the same, pixel for pixel. An open tab of 300f407 doesn't save over a trellis.
- **300 strokes:** opening takes 8 seconds, and so does an occasional Undo. Saving takes 16. Drawing during a repaint gets the right pints.

### Bugs

1. **On some touch screens, the first press on a trellis also finishes it.**
   - *Input:* On a 720 by 540 touch screen, choose Ring and scroll to the top. Touch the picture near its lower right, at (635, 500) on the screen, hold still for about a second, and lift.
   - *Right answer:* The stroke waits with Grandmother in, and nothing is tallied, as happens at (353, 375). README.md says to "press anywhere", and that "Lifting stops the water, and the stroke waits."
   - *What it did:* Finish came up under the finger, and lifting pressed it. The whole ring was sown, with "1 sowing · 87 pints of hot water · 0 cases of frost", so the other five got only their rinse. Undo can't resume it. A quick tap does the same. I also saw it at (597, 591) on 673 by 641 and at (465, 281) on 568 by 320. On 640 by 360, 667 by 375, 800 by 600 and 600 by 600, it happens in a strip of 10 pixels or less at the picture's edge.
2. **A word can report a late frost and show none.**
   - *Input:* Choose Wreath and Word, type BIRTHDAY, and leave the sliders alone. Hurry to just above the foot of the Y, so that the shower is at (722, 365) in the picture, two steps from the end. That's 2,561 of the hand's movement. Hold still for five seconds, lift, and Finish.
   - *Right answer:* Some frost can be seen. "The packet reports frost for a stroke exactly when that stroke shows some", and your one exception is a frost that the frame hides. This one is nearly 100 from the frame. A ring or a frame shows even one cold step.
   - *What it did:* It printed "Late frost. Bring Uncle in sooner." and "1 case of frost", with no twig or ice anywhere, on the screen or in the saved picture. Where they should be, there's only Uncle's face in a green cabbage. With water written into a kept stroke, eight of the nine words hid one or two cold steps at some setting, and HELLO with Wreath and Size at 25 hid three.
3. **After a large packet is damaged, nothing is ever kept again.**
   - *Input:* Sow the word 888 at its largest 80 times, which fills a little over half of storage. Cut the last 20 characters off the kept packet's text, and reload. Tap, and reload again.
   - *Right answer:* One sowing, and no notice, as with a smaller packet. You asked that "the unreadable text is still set aside, and drawing works as usual", and README.md says that it's set aside at the next change. There's over 2 MB free, and the new packet is about 150 characters.
   - *What it did:* The tap got "Your changes couldn't be saved on this device.", and nothing was set aside. The next visit was empty, with "Your last packet could not be read" again. It was the same on three visits running, and digging up didn't help. Nothing on the page gets out of it.

### For the owner to decide

1. **After a crash, Undo can put back what was undone.** Sow three strokes, wait 12 seconds, Undo twice, and kill the browser two seconds later. The next visit rightly has one sowing, but its first Undo gives three, and not none. Nothing is lost. Should Undo go back a stroke at a time, as it does after a reload?
2. **Going back to a version without trellises spoils them.** Sow HELLO, serve 300f407 in this version's place, tap once, and return to this version. The word is now a freehand line, mostly cabbage, with stems across its gaps. There's no notice, and Undo doesn't mend it. README.md gives this limit. Will you ever go back that far?
