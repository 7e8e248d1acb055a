# Reviews

## 2027-01-09, at 7d2d26a

No bug was found.

### What was tried

All of the play was on the release build, in Chromium.

- Over 7,000 random orders, strikes, Undos, Redos and fresh starts, in all twelve levels, free play and five made puzzles. After each, the notice, the list, the seating plan, the number of kept orders and the best agreed with a model written for this review, which looks at the first 1,500 steps. A separate search confirmed all twelve pars.
- 1,000 more turns with animation on, cutting hops and flights short, up to step one trillion.
- Thirteen crowded screens, with long hints, refusals and names or 15 orders, in 17 windows from 360×640 and 800×384 to 1920×1080. Every card and strike button could be reached. Also touch, Tab, a held Enter, and shortcuts while a dialog is open.
- Names with emoji, quotes, colons and invisible or right-to-left marks, through a reload and a link. Links after a query, a broken link, Back and Forward.
- Two tabs, a frozen tab, a puzzle removed while it's being played, and storage that's full, blocked or damaged. Two tabs lost a score only when they were scripted to win at the same instant. Wins 5 ms apart were both kept.
- 3,075 crowds. No order, strike or reload took half a second.

### For the owner to decide

Each of these is known or looks deliberate, but could hurt a player. The worst is first.

1. **A double click strikes out two orders.** In free play, give Everyone ×2, Everyone +3, Everyone ×3, Everyone +1, and double-click or double-tap "Strike out order 2". Everyone ×3 moves under the pointer and goes too, with nothing said. One Undo brings back only that one, and after a reload neither can be undone. It happened in all six windows that were tried. Should the second click be ignored, as it is on a winning "Give the order"?
2. **A player isn't told when nothing can be saved.** With storage full, make a puzzle, open level 2 and reload: the puzzle is gone. Win a puzzle that was saved earlier: the win is applauded, but the list shows no best, even before a reload. Should the page warn them, so that they can copy the link?
3. **One damaged score loses all of them.** Set "endless-stairs-scores" to `{"best":{"room":2,"first-step":3,"ruler":6.5}}`, reload, and win level 3. Only level 3 has a score, and nothing is said. The old text is under "endless-stairs-scores.unread", where a player won't find it. The page never wrote such text itself. Should the sound entries stay, as sound made puzzles do?
4. **A hint can send back someone who's one order from three stars.** On level 12, give Everyone ×2, Gold +1, Blue +1, Rose −2, Rose −2. The hint ends "Take back your last 4 orders if you'd like to be shown the way.", though the seating is the solution's, and Everyone ÷2 wins in par. Should it go by the seating?

README.md's two open questions still stand, and the page does as it says. On level 1, with Blue ×2, Gold ×2−1, striking out order 1 is refused. With Blue ×2, Blue ×2, Gold ×2−1, Blue ×2, striking out order 2 wins and drops the last order too.
