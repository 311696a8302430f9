# Until the Comet Returns

In 1760 a woman buries a box under a comet, and leaves five instructions for opening it on the fourth return, in 2060. You guide her descendants through the thirty decades between.

Each decade gives you four choices. Pick a person, and arrange a fireside talk, an apprenticeship, a wedding or a move, or have them make a song or a keepsake. Or pick a keepsake, and carry it, redeem it or give it away. Then let ten years pass. People forget, leave and die. Songs spread by themselves, but their words drift. Samplers burn or rot, and brass is pawned. At each return the family sits for a portrait and pools what it knows, and at the first three the children can get one instruction by heart. The Threads tab traces any instruction back to the founder.

The game is saved in your browser, and you can take back choices and decades. It asks before giving up a family, and a click in a tab that has fallen behind another only brings it up to date. A family's number always gives the same family, and the same choices then give the same story.

It's written in Stet, whose pages are experimental. It has been tried only in Chromium.

    stet run --watch    # serves the page, and needs Node 22.15 or later
    stet test           # runs the tests, some of them in Chromium
    stet prove          # proves the claims
    stet release        # writes the site to site/dist

## What's proved

These hold for every family and every move. They're proved of the game's rules, up to `Game.play`, which makes each move for the page. The next section says what's only tested.

**A person learns only from a living teller or a surviving object in the same household.** That's so by the fire, on the hill and as the years pass. Learning changes nothing else in the family, except that new words replace the learner's old ones. Unless the player arranges it, all that anyone learns is what a child picks up from a song or a keepsake. The dead know nothing, and a death ends only that person's own memories and songs.

**Every surviving instruction traces back to the founder through named carriers.** Every memory, song and keepsake is the founder's own, or came from an earlier one of the same instruction. The right words come only from the right words. Nothing that's been lost is handed on or comes back, and no move rewrites who learned what from whom.

**Nobody is blamed for a broken thread who lost it while another carrier still had it.** Every loss is recorded once, as it happens, and a thread's last carrier is the latest in that record. That the chronicle tells of the losses in the same order, and that Threads shows that carrier, are only tested.

**The gathering acts only on what those present know.** Each return that finds anyone in the valley has one gathering, which never changes afterward. Everyone there has one vote on each instruction that they remember or sing, and nobody else has any. The words with the most votes win, and a tie goes to whoever learned their words first. The box opens exactly when it's 2060 and they've settled on the right words for all five.

**A return has one lesson at most, and it never changes what that gathering settled on.** A lesson is offered, and can be taken, exactly when it's the return of 1835, 1910 or 1985, none has been taken there, and some child could learn from someone of their own house. Who learns, and from whom, is as "The lesson at a return" says below, and each child's talk is written in the chronicle. It uses no choice, and changes nothing in the family but those children's words for that instruction. The children who count as left out are exactly those of 5 to 17 who lack agreed words at one of those returns, when it has had no offer, and nobody could teach any of them.

**Children stay with their parents.** A child who lives with a parent goes on doing so, even through a move, until the child is apprenticed or turns 18, or one of them dies. A couple share a house for as long as both live.

**A keepsake is in one place at a time, and teaches only where it hangs.** So brass in pawn teaches nobody. Carrying or redeeming a keepsake changes where it is, and nothing else. No move rewrites where it has been, and one that's lost never moves again. Only brass is pawned, and nothing befalls it there but a sale. Unless it's redeemed, it's sold as its thirtieth year there ends, neither sooner nor later.

**The years can do only so much.** A memory or a song ends only by death, forgetting or being replaced, and the sharp never forget. Left to itself, a sampler can only burn or rot, and brass can only be pawned and then sold. Nothing is carried, redeemed or given away unless the player chooses it. The married, farmers and those under 28 or over 40 stay in their house until they die or the player moves them. Nobody is born to a trade, and only the living are moved, married or buried.

**A choice does what it says.** It's accepted exactly when the rules below allow it and one of the decade's four is left, though giving away needs none and uses none. It then makes that change to the family and no other, and its report names the right people, keepsakes, instruction and houses. A move that's refused changes nothing. A wedding is proved to bring a grown newcomer to the chosen house, but that it's the suitor who was shown is only tested.

**The limits hold.** No house ever has more than six people or three keepsakes. Nobody learns before 5, gives a talk before 10 or makes a keepsake before 18. People marry once, and to someone of the other sex. The choices come back only as time passes, and the game ends early only if the valley is empty.

One more is proved of the page itself, for every button. **An unreadable save is replaced only after the browser has stored a copy, or the player has agreed to a question.** What the question says, that agreeing lets the player go on, and that a tab replaces only the text that it has seen, are only tested.

## Where the proofs stop

All of these are only tested.

- **What the years bring.** The rules above would also hold if nothing ever happened. So it isn't proved that people are born, leave, come home and die, that things are lost and songs are caught, or at what odds. Nor is which keepsakes a fire or an empty house threatens, what becomes of single people from 28 to 40, or which couple a baby is recorded under.
- **The chronicle and the news.** The entry for a choice or a lesson is proved right as it's written. That it stays in the chronicle isn't proved, and nor is the record of what the years bring.
- **The page:** which move a button makes, the rest of saving and opening a story, Undo, two tabs at once, the advice, and all that the screens show. That includes an instruction's card, a piece's last decade for redeeming, which thread is traced, the names in a lesson's offer, in its report and in the line for those left out, and the order in which a scene names its speakers. The artwork was checked by eye.
- **That old saves tell the same story,** and that a game with no lesson goes as it did. The fingerprints below test those.
- **The tables of names and trades,** which the claims share with the code: the titles in a report, the instructions' words and the trade that each house teaches.
- **That no move panics.** A claim says nothing about one that does.

site/src/rules/audit.tests also plays whole games, with every kind of choice made on a whim. After each move it checks the new links, each keepsake, the beds, the shelves, the chronicle and where each broken thread ends, and it works out each gathering's verdicts, offers and lesson afresh.

site/src/rules/edition.tests plays 303 families to the end, and compares their stories with the edition's fingerprint. Another 303, which also carry, redeem and give away keepsakes, have a fingerprint of their own, and so do 303 that take lessons at the returns. It would miss a change that touched none of them.

The page tests press the buttons on each screen in turn. None may change a game that its tab hasn't shown, make two moves when it's pressed twice in a moment, take back more than a step without asking, or drop the focus. Add a new screen to `Screen`, in site/src/fixtures.tests.

## Where the brief was silent

- "In the same household" applies to tellers as well as objects, and on the hill as well as at home. So nobody learns anything just by being at a gathering.
- A keepsake has no voice at a gathering. Someone has to have studied it.
- The family can't tell which words are right. The most voices win, and a tie goes to whoever has known their version longest. Making a song of it doesn't restart that time, but forgetting and relearning it does.
- Those who leave the valley aren't present, though the comet draws some of them home.
- A child can listen at 5, be apprenticed from 8 to 17, and give a talk at 10. A younger one can still be overheard singing.
- Nobody can be told words that they have already. Other words take the place of theirs.
- From 18, a fiddler can make a song of a memory, a weaver a sampler and a smith a brass. No two keepsakes in a house can be made alike.
- A house has six beds and room for three keepsakes. Nobody is born into a full house. Beds are counted at the end of each five years, whatever year a birth is given, so a birth can be dated before the death that made room for it.
- People marry once, from 18 to 40, and their suitors are grown newcomers of the other sex. Suitors may be up to 44, and another wedding may rename those on offer.
- Someone over 40 can move house. They bring a living spouse, and each child of the couple who is under 18, has no trade, and lives in the house being left. It makes no difference which parent was picked, or whether the other has died. Everyone else stays.
- A move is one choice, and needs a bed for everyone who goes, or else nobody moves. The person's panel names who would come along, and the report and the chronicle name everyone who went.
- The advice to move names everyone who would go.
- A double click on the advice takes only the advice that was showing, since the button ignores presses for 0.6 seconds afterward. Undo answers every press.
- A broken thread ends with the loss that came last, in the chronicle's order, and traces that carrier. A sale is the last thing in its year, and of two sales the later is of the piece that was pawned second.
- Someone who knows three instructions or more shows the offers for one at a time. On a narrow screen, each decade's news is folded until it's pressed.
- The game goes on after an instruction is lost, and ends early only if nobody is left in the valley. With all five lost, the page says so, and that the player can turn back time or follow the family to its end.

## Keepsakes

Pick a keepsake for its panel, which gives its words, its maker and everywhere it has been, and offers a lesson to each person who could study it.

- **Carrying.** One choice carries any or all of one house's keepsakes to one other house, even from an empty one. Someone of 18 or over must live in the new house. Its shelf needs room for them all, and must hold nothing with the same form, instruction and words as any of them. Otherwise nothing moves.
- It's still the same keepsake, and from then on it's studied, puzzled out, burned or neglected in its new house alone. Earlier lessons keep their house and year, and Threads shows it once, where it was made. People who move house leave keepsakes behind.
- **The pawnshop.** Pawned brass waits there, and teaches nobody, takes no shelf room and comes to no harm. One choice redeems one piece to a house, on the same terms as carrying. Being pawned again starts its time afresh.
- It's sold 30 years after it was pawned, as that year ends, so it can still be redeemed in that year. A piece that was pawned in 1820 or in 1825 can last be redeemed in 1850, and nothing can be after 2050. A sale is in neither the news nor the chronicle.
- An instruction whose right words are in pawn isn't lost for good, and its thread isn't broken.
- **Giving away.** A keepsake on a shelf can be given away, and is then lost for good. Those who learned from it keep what they know. This uses no choice, and is allowed when none is left.
- Each of the three is reported, chronicled and saved, and one Undo takes it back.
- When an instruction's only right words are in pawn or in empty houses, the advice offers to fetch them before anything else, if that's allowed. That isn't so while someone who has left the valley has them too.

## The lesson at a return

- In 1835, 1910 and 1985, the scene offers a lesson beside each instruction that the family has settled on. The player may take one, or none. It uses no choice, and there's none in 2060.
- It's for the children of 5 to 17 who don't have the agreed words. They learn them exactly, right or wrong, as a memory, in place of any other words of theirs.
- A child learns on the hill only from their own house. So a child isn't named in an offer if nobody at home can teach them, and an older teller from another house is passed over.
- Each child's teller is someone of 10 or over, from the child's own house, who said or sang those words. Of several it's the eldest, and of two the same age, the one whom the scene names first.
- An offer names the children who would learn, and there's no offer where none would.
- If one of those three returns has no offer at all, though some child of 5 to 17 there lacks words that were agreed, one line names each such child, and says that nobody of their own house can teach them. A return that has any offer has no such line, even once its lesson is taken.
- Once it's taken, the scene says who taught whom, and the offers go. Who said what, the verdicts, the tally and the portrait stay as they were.
- The chronicle and Threads show each child's lesson as a talk, in the year of the return. Like any talk that the player arranges, it isn't in the news.
- It's saved, and is one step to take back, by Undo in the scene or by turning back time afterward. Either leads to the same gathering, with its offers.

## Saved stories

A saved story opens exactly as it was left, within the limits below, or the page says that it can't.

- A save records which edition of the rules it was played under. One from another edition, earlier or later, isn't replayed.
- Carrying, the pawnshop, giving away and the lesson at a return changed no saved story, so they're part of edition 2. Brass that an older save lost to pawn is at the pawnshop, if its 30 years aren't up.
- A save with no edition opens and plays on, unless a move in it left behind a child who would now come along. That counts as another edition. One that opens is given its edition at the next move or Undo. Its events are the same, but a couple's move is now reported under both their names.
- A save with no edition opens under today's rule for ties, so one from the very first page may show another verdict.
- A tab that's still on a page from before lessons can't read a save that has one. Reloading it is the cure.
- The page says whether a save couldn't be read or was played under other rules. The save stays untouched, across reloads and in every tab, until the player presses "Begin again".
- That leads to the opening screen, with the same family for another edition's save, and a new family for an unreadable one.
- The browser keeps the unreadable text under "story.unread". If there's no room for it, the page says so and asks, and the save is untouched until the player agrees. They can then play on, and if there's no room for the new story either, the page says that it isn't being saved.
- Only the latest unreadable save is kept, since it takes the place of any earlier one. One that's given up for lack of room leaves the earlier one there.
- An impossible move in a save is skipped.

## The code

- site/src/rules has the game, with no vars or views. Start with family.stet and gathering.stet. promises.stet, kin.stet and heirlooms.stet say what the moves are proved to do, so keep them apart from the code that they check.
- site/src/session.stet saves a seed and a list of moves, and replays them. story.stet has the format, and decides whether a save can be opened.
- A change to a choice, to the odds or to the order in which dice are rolled changes the stories, in the page tests and the audit too. Raise the number in site/src/rules/edition.stet, and add all three of its fingerprints to edition.tests, which fails until you do.
- site/src/views has the screens, and site/src/art has the SVG drawings.

The page uses Stet's look, icons, dialog, tabs, tooltips and extra/zoomable. It leaves out four parts that might have fitted. extra/undo keeps copies in memory, whereas the saved moves can still be undone after a reload. extra/tree_view has no time axis for the threads. Toasts would cover the turn's buttons, so the latest choice is shown beside them. widgets/menus would hide every offer in a crowded panel, and close after each talk, so that panel uses the browser's own accordion.
