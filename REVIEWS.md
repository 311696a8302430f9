# Reviews

## 2027-01-08, at 58b87f4

**No bug found.** The page was tried in Chromium alone.

What was tried:

- The first offers in the ticket's cases 1 and 3 to 7, and the lessons of cases 1, 5 and 6.
- 30 whole games by the page's buttons, part advice and part random, with a lesson at 62 returns. Each lesson taught just the children that it offered, at the right ages, left the scene as it was, and was in the chronicle. In 1910, each teller was checked to be of the child's house. Undo and turning back time restored the screen and the save, and every surviving thread led to the founder. No click took over 0.13 s.
- Those 30 saves have the same chronicle in the browser as in a plain test of the rules. With their lessons taken out, they have the same chronicle and last gathering as in the page from before the ticket.
- Double clicks at three widths and a held Enter around a gathering, two tabs at one gathering, and a full browser, which says that it can't save.
- Saves that are empty, cut short, of another edition, or have impossible moves or huge ids, and odd family numbers.

For the owner to decide:

1. **A child learns on the hill only from their own house,** which is README.md's open question. Play family 5 by the advice to 1835. Bridget and Isaac say the Dial, and Harriet, 13, doesn't have it. The ticket alone would offer her the lesson, and SPEC.md forbids it. The page follows SPEC.md and makes no offer. The scene doesn't say why, since its line about houses shows only when there's some offer.
2. **"Begin again" doesn't always keep an unreadable save,** though README.md says that it's kept under "story.unread". With the browser's storage full, the text is dropped without a word. A second unreadable save also replaces the first. The notice promises only that it's kept until that button is pressed.
3. **The page from before the ticket calls a save with a lesson damaged,** since both are edition 2. A player who has such a tab open, and presses "Begin again" there, gives up a sound game. It's then only under "story.unread", and the page has no way to bring it back. A reload avoids this.
4. **A double click on the advice spends two choices,** the second on advice that the player hasn't read. In family 8 in 1760, it gives two talks. Undo takes them back. A lesson's offer and "Let ten years pass" act just once.
