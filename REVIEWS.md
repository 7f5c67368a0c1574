# Reviews

## 2027-01-09, at 47d195b

### What I tried

The built site in Chromium, with real mouse, touch and key events, from 320 to 1366 pixels wide.

- 276 random years of fresh tales and sequels, with about 4,300 moves and 451 presses of Just enough. After each move I compared the applause, the slate's totals, the hint, the button's list, the ledger and the save with a separate model of the rules. They always agreed.
- Double clicks and double taps at several speeds, on Just enough and the buttons around it. Held keys, and quick taps on the tape's plus button.
- Two tabs, reloads, storage that's full or blocked, and a save that's cut off or edited.
- A club of 1,000 years, and a tale of 500 moves. Each opened, and took a press, in a fifth of a second or less.
- Pictures of the hall, the record book and some front pages, on a laptop and a phone.

### Bugs

Both take an unhurried double tap or click. Quick ones, which are over within half a second, did no harm.

**1. A double tap on Just enough can swear to the tale, which can't be undone.**

- Input: on a 390 by 844 touch screen, say fish 8, pan 10, snow 5, road 3 and table 45. Retract the fish from the ledger, to 10. Double tap the top left of "Just enough: boat 13 ft, +1 applause", at (104, 590). The second touch starts 280 ms after the first ends, and lasts 250 ms. Starting it after 360 ms and holding it for 180 ms does the same. Chromium counts either as a double tap, and gives the click a `detail` of 2.
- Right answer: the boat is 13 ft, and "Swear it's all true" is waiting. README.md and the ticket say that a double click on Just enough "sets off nothing that takes its place", and README.md includes double taps.
- What it did: it gave the boat, swore to the tale and printed the Gazette. The yarn is 1908's record for good. That happened in 4 tries of 4, and in 4 of 4 at 1366 by 800, at (154, 708). A second touch that lasted 110 ms did nothing, and nor did a mouse.
- The same double tap says an explanation, which can't be unsaid. At 390 by 844, say fish 22, and double tap the right end of "That fish was mostly air", at (334, 695). It should only be previewed, as it is by a quicker tap. It was accepted and saved.

**2. A slow double click on Just enough moves the next boast's tape.**

- Input: with a mouse, in a 600 by 900 window, say fish 8. Double click the middle of Just enough, at (304, 686), with 600 ms between the clicks, as a mouse that's set to a slow double click allows.
- Right answer: the snow's tape stays at 1 ft and Say it stays off, by the same rule. That's what happens at 400 ms.
- What it did: the tape went to 13 ft, and Say it came on. Nothing is said or saved, so the harm is small.

### For the owner to decide

These are gaps that README.md names, or that lie at the edge of one. I saw each of them.

- **Just enough often leads to an objection that it then won't answer.** Say fish 22 and press it, then say snow 11 and press it. Gus wants 44 ft of timber, and the pine that the first press gave is 43 ft. That takes an explanation, or a retraction for 60. With snow 20 it's the ox, as README.md says. By my model, pressing after each boast ends like this for 659 of the 1,380 pairs of a fish up to 25 ft and a depth of snow. The ticket has a press go on while a bigger size would do, but SPEC.md keeps a stated size as given. The button could warn of it.
- **After a save goes bad, a second tab can wipe the only good copy.** Finish a yarn, damage the save, and open a second tab. The first says that it "still has what it last read, and your next move saves that". Say a fish in the second. The first drops to 1908 with no message, and the yarn is gone. Only the damaged text is kept.
- **A damaged save can't be got back from the page.** With five characters cut off its end, the contest starts afresh, and nothing offers the text that's kept.
- **Damage that leaves a well-formed save isn't noticed.** Change the small tale's fish from 8 to 88 in storage, and the Gazette prints it, with its 10 ft pan, under "Every figure checked".
- **With the storage full, moves live only in the open tab.** The page says that they couldn't be saved. A second tab shows the tale without them.

## 2027-01-09, at 1099bcc

A second look at the same code, where the review above didn't go. Its two bugs still stand, and I didn't try them again.

### What I tried

The built site in Chromium. Touches were emulated.

- 226 random years of fresh tales and sequels, on a laptop and a phone. At about 10,000 points I measured the tapes and the drawings beside them against the scale bar, and looked for labels that were cut off or covered. The scale always held. Each front page had the saved figures in order, struck out just the retracted ones, and had the same words as Copy the yarn.
- Each toast, and the warning that a move wasn't saved, as they look on the screen.
- Play by the keyboard alone, and where the focus goes. Drags that leave the tape, or meet a right click, Enter or Escape.
- Double clicks that close a dialog over Swear. None swore.
- A tab that's frozen, or left and reached again by Back, while another plays on. A damaged save with the storage full.
- Dark mode, forced colors, a phone on its side, a record book of 81 years, and a swipe over the Gazette's pictures.

### Bugs

**1. No toast can be read, so a refused move or a failed copy goes unexplained.**

- Input: say fish 8, and pick Start over. Press Just enough in a second tab. Back in the first, pick Throw it away.
- Right answer: a message that can be read. README.md says of a tab that's out of date that "It says so, and shows the newer tale".
- What it did: it rightly kept the tale, and showed a cream box that looks empty. "The tale has changed in another tab, so that wasn’t done." is there in #f8efd9 on #fef3d7, a contrast of 1.04 to 1.
- The other two toasts are the same, and take only one tab. Swear to any tale, and pick Copy the yarn. "The yarn is copied. Go and tell someone." is cream on white, at 1.15 to 1. With the clipboard refused, "This browser wouldn’t copy it." is cream on pale pink, at 1.00 to 1, so only the box's tint tells failure from success. Light and dark mode are alike.

**2. The warning that a move wasn't saved covers Say it, and a click meant for Say it dismisses the warning.**

- Input: at 1366 by 800, with site data blocked in Chromium's settings or the storage full, say fish 3. Pull the snow to 2, and click the middle of Say it, at (833, 769).
- Right answer: the snow is said, and the warning stays. README.md says that with the storage full "the page says so and plays on". Of its other lasting notice, it says that it "mustn't lie over the tape or its button".
- What it did: "Your changes couldn't be saved on this device." hid all but the edges of Say it, with its Dismiss over the middle. The click dismissed it, and said nothing. It didn't come back when I then said snow 2, road 2 and table 10, and swore. The Gazette said "This is the local record for 1909", and after a reload the yarn was gone.
- At 1366 by 768, 1280 by 720 and 390 by 664, the warning covers the middle of Say it too, and the click does nothing. At 1440 by 900, 1920 by 1080 and 390 by 844 it's clear.

### For the owner to decide

- **Once it's dismissed, the warning stays away while saves go on failing,** even when a whole yarn is sworn to and not saved, as in bug 2. The front page could say so.
- **The record's mark and the green band don't agree with the numbers that are printed on the tape.** They show where to pull the hook to, but the tape runs past them. With the fish at 100 ft, "record 44" points at about 68, and the band for "3 to 63 ft would settle it" ends at about 80.
- **Two small blemishes in the picture.** A tag can cover the "me" that points out the teller, as with a 9 ft fish and a 329 ft table. That showed at about 2 in 100 of the points that I measured, and on some front pages. After "all downhill", the frame can clip the top edge of the tag of a curled fish, though its words could be read in the three that I looked at.
