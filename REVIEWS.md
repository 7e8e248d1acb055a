# Reviews

## 2027-01-09, at 7d2d26a

No bug was found.

### What was tried

All of the play was on the release build, in Chromium.

- Over 7,000 random orders, strikes, Undos, Redos and fresh starts, in all twelve levels, free play and five made puzzles. After each, the notice, the list, the seating plan, the number of kept orders and the best agreed with a model written for this review, which looks at the first 1,500 steps. A separate search confirmed all twelve pars.
- 1,000 more turns with animation on, cutting hops and flights short, up to step one trillion.
- Thirteen crowded screens, with long hints, refusals and names or 15 orders, in 17 windows from 360×640 and 800×384 to 1920×1080. Every card and strike button could be reached. Also touch, Tab, a held Enter, and shortcuts while a dialog is open.
- Names with emoji, quotes, colons and invisible or right-to-left marks, through a reload and a link. Links after a query, a broken link, Back and Forward.
- Two tabs, a frozen tab, a puzzle removed while it's being played, and storage that's full, blocked or damaged. Two tabs lost a score only when they were scripted to win at the same instant. Wins 5 ms apart were both kept.
- 3,075 crowds. No order, strike or reload took half a second.

### For the owner to decide

Each of these is known or looks deliberate, but could hurt a player. The worst is first.

1. **A double click strikes out two orders.** In free play, give Everyone ×2, Everyone +3, Everyone ×3, Everyone +1, and double-click or double-tap "Strike out order 2". Everyone ×3 moves under the pointer and goes too, with nothing said. One Undo brings back only that one, and after a reload neither can be undone. It happened in all six windows that were tried. Should the second click be ignored, as it is on a winning "Give the order"?
2. **A player isn't told when nothing can be saved.** With storage full, make a puzzle, open level 2 and reload: the puzzle is gone. Win a puzzle that was saved earlier: the win is applauded, but the list shows no best, even before a reload. Should the page warn them, so that they can copy the link?
3. **One damaged score loses all of them.** Set "endless-stairs-scores" to `{"best":{"room":2,"first-step":3,"ruler":6.5}}`, reload, and win level 3. Only level 3 has a score, and nothing is said. The old text is under "endless-stairs-scores.unread", where a player won't find it. The page never wrote such text itself. Should the sound entries stay, as sound made puzzles do?
4. **A hint can send back someone who's one order from three stars.** On level 12, give Everyone ×2, Gold +1, Blue +1, Rose −2, Rose −2. The hint ends "Take back your last 4 orders if you'd like to be shown the way.", though the seating is the solution's, and Everyone ÷2 wins in par. Should it go by the seating?

README.md's two open questions still stand, and the page does as it says. On level 1, with Blue ×2, Gold ×2−1, striking out order 1 is refused. With Blue ×2, Blue ×2, Gold ×2−1, Blue ×2, striking out order 2 wins and drops the last order too.

## 2027-01-09, at e9a4729

A second review of the same code, which looked where the first didn't. It found two small bugs, both on a phone that's zoomed in or has large text, and none in the rules or in what's saved.

### Bugs

1. **In a window under 280 pixels wide, a tap picks the wrong step.** Open level 1 at 260×560, which is a 390-pixel phone at 150% page zoom, and tap the number on step 6.
   - It should say "Step 6 has blue guest no. 6", since "How to play" offers clicking a step as the way to check it.
   - It says "Step 5 has blue guest no. 5". At 240 wide, a tap on step 3 gives step 2, and one on step 8 gives step 6. There, typing 4 in the step field also puts the "Step 4" sign over step 5. Taps were right at 280 wide and above.
2. **On a phone with large text, "First step" runs off the left edge.** Open level 1 at 360×640, with the browser's text size at 24 pixels.
   - Every button should be in reach, since README.md allows for larger text, and says that the whole page scrolls where it doesn't fit.
   - Only the last 17 of the button's 90 pixels show, with the letter "p", and the page won't scroll to the rest. The step field shrinks to a blank box 26 pixels wide. At 412×900 with 32-pixel text, the button is wholly out of sight. With the usual text it's cut off at 280 wide, but fits at 320.

### What was tried

All of the play was on the release build, in Chromium. Phones were emulated, and zoom was tried as the smaller window that it gives.

- What's drawn, up to step one trillion. For 5,797 random orders in free play, the guests' places and tickets, the arrows, the signs and the crowds' formulas agreed with a model that runs the orders backward from a step. So did the people named in 1,550 refusals.
- A separate search for hard inputs. It found no more than 3,075 crowds, and its largest tickets, about 32 trillion, caused no panic. With the processor slowed six times, those crowds came back from a reload in under three seconds.
- Every story and hint, read against its level's solution.
- Clicks on steps in windows from 240 to 3,840 wide, text sizes from 12 to 32 pixels, and forced colors. Up to five fingers, two on one spot, turning the phone during a drag, and huge turns of the wheel.
- Caps Lock, keys from other layouts, and odd or 400-digit text in the step field.
- Links with bad escapes, odd paths, HTML for a name, very wide names or 200,000 orders. A link that arrives while "Remove" or "Make a puzzle" is asking. Pasting what "Copy link" copied, also over plain HTTP and from the list of levels.
- Restarting the browser, coming Back from another site after a second tab has won and removed things, and storage that's cleared during play.
- Double clicks and taps on "Give the order", "Next level", "Play it again", "Free play", "Make it" and "Remove", in five windows.

### For the owner to decide

These are as README.md has them, or look deliberate. The first review's four still stand.

1. **An old tab overwrites a newer attempt, with nothing said.** In free play, give Everyone +1. In a second tab, give six more orders, and close it. In the first, press Undo and Redo, and reload. The six orders are gone for good. Should a tab warn that the kept attempt has changed since it was opened?
2. **A whole link with a full stop after it doesn't open.** A link that's copied from the end of a sentence, such as `#puzzle=MTIxODMyOlRoaXJkcw.84952257.`, gets "This puzzle link doesn't work." Should punctuation after a sound check be ignored?
3. **In dark forced colors, the open level's name can't be read in the list of levels.** It's black on dark blue. The other names and the game itself are clear. Should high-contrast themes be supported?
