# Reviews

## 2027-01-08, at 58b87f4

**No bug found.** The page was tried in Chromium alone.

What was tried:

- The first offers in the ticket's cases 1 and 3 to 7, and the lessons of cases 1, 5 and 6.
- 30 whole games by the page's buttons, part advice and part random, with a lesson at 62 returns. Each lesson taught just the children that it offered, at the right ages, left the scene as it was, and was in the chronicle. In 1910, each teller was checked to be of the child's house. Undo and turning back time restored the screen and the save, and every surviving thread led to the founder. No click took over 0.13 s.
- Those 30 saves have the same chronicle in the browser as in a plain test of the rules. With their lessons taken out, they have the same chronicle and last gathering as in the page from before the ticket.
- Double clicks at three widths and a held Enter around a gathering, two tabs at one gathering, and a full browser, which says that it can't save.
- Saves that are empty, cut short, of another edition, or have impossible moves or huge ids, and odd family numbers.

For the owner to decide:

1. **A child learns on the hill only from their own house,** which is README.md's open question. Play family 5 by the advice to 1835. Bridget and Isaac say the Dial, and Harriet, 13, doesn't have it. The ticket alone would offer her the lesson, and SPEC.md forbids it. The page follows SPEC.md and makes no offer. The scene doesn't say why, since its line about houses shows only when there's some offer.
2. **"Begin again" doesn't always keep an unreadable save,** though README.md says that it's kept under "story.unread". With the browser's storage full, the text is dropped without a word. A second unreadable save also replaces the first. The notice promises only that it's kept until that button is pressed.
3. **The page from before the ticket calls a save with a lesson damaged,** since both are edition 2. A player who has such a tab open, and presses "Begin again" there, gives up a sound game. It's then only under "story.unread", and the page has no way to bring it back. A reload avoids this.
4. **A double click on the advice spends two choices,** the second on advice that the player hasn't read. In family 8 in 1760, it gives two talks. Undo takes them back. A lesson's offer and "Let ten years pass" act just once.

## 2027-01-08, at bf4c4ac

**No bug found.** The review above was mostly of the lesson, so this one is of the panels, keepsakes, endings and older saves. The page was tried in Chromium alone.

What was tried:

- 40 whole games, with about 2,200 random choices from the panels of people and keepsakes, and the advice in between. Each report matched its button, each wedding brought the suitor who was shown, and just the ticked keepsakes were carried. At every step the five cards agreed with the houses and the pawnshop. Brass stayed in pawn for just as long as its label said, and 357 Undos each restored the screen and the save.
- Saves with no edition, in the pages from before the tickets on moving house and on keepsakes. 40 whole games have the same chronicle and ending in both as today. Of 160 saves with a move of house in them, 96 open as the same story, and 64 bring the notice about other rules. Saves from the very first page are item 1 below.
- Double clicks on each kind of offer in a panel, at three widths, and a held Enter on the turn's buttons. Each acts once.
- The Back button after another tab has played on, and another tab's move while a keepsake's panel or "Leave this family?" is open. Storage that's blocked, cleared, or full and then freed.
- A portrait of 24, the search and the letter, and screens 320 pixels wide or 300 high.
- Families 1 to 300 by the advice, which never leads back to where a decade has already been.

For the owner to decide:

1. **A save from the very first page can open with another verdict, and no notice.** The rule for ties was mended in 37d1cfa, before saves had editions. In the page at 8d8399d, the save below is at the return of 1835, where they settle on "wall" and have 4 of the 5 right. Today they settle on "bell", and have all 5. In one game of family 2546, a box that stayed shut in 2060 now opens. About 20 verdicts differed in 4,000 games with many songs. README.md says that a save opens exactly as it was left, and names no such exception. It isn't counted as a bug, because the next page wrote the very same text, and you asked that its saves go on opening.

   `{"seed":952,"moves":["go_on",{"choose":{"learn":[0,4]}},{"choose":{"learn":[1,4]}},{"choose":{"apprentice":[4,"inn"]}},{"choose":{"learn":[2,3]}},"wait",{"choose":{"learn":[3,3]}},{"choose":{"learn":[4,3]}},{"choose":{"make":5}},{"choose":{"learn":[0,3]}},"wait",{"choose":{"learn":[7,6]}},{"choose":{"learn":[8,6]}},{"choose":{"learn":[9,6]}},{"choose":{"make":6}},"wait",{"choose":{"learn":[9,9]}},{"choose":{"learn":[15,10]}},{"choose":{"learn":[7,9]}},{"choose":{"learn":[8,9]}},"wait",{"choose":{"learn":[16,7]}},{"choose":{"marry":[7,"mill"]}},{"choose":{"learn":[15,11]}},{"choose":{"apprentice":[11,"farm"]}},"wait",{"choose":{"make":17}},{"choose":{"marry":[9,"forge"]}},{"choose":{"learn":[12,11]}},{"choose":{"learn":[13,11]}},"wait",{"choose":{"apprentice":[13,"inn"]}},{"choose":{"learn":[15,13]}},{"choose":{"learn":[10,13]}},{"choose":{"apprentice":[16,"inn"]}},"wait",{"choose":{"learn":[19,19]}},{"choose":{"learn":[16,19]}},{"choose":{"marry":[16,"inn"]}},{"choose":{"make":27}},"wait"]}`

2. **Threads can blame the wrong loss, when an instruction's last carriers go in the same year.** In family 9, have Agnes tell Silas the Landmark in 1760, and let thirty years pass. The chronicle for 1785 says that Agnes died, and then that Silas forgot it. Threads says "The thread broke in 1785, when Agnes died." Half of the 40 games had such a line. The year is right, and nothing in play depends on it.
