# Until the Comet Returns

This is a game for one player, in a web page, about keeping something alive by handing it on. In 1760 a woman buries a box under a comet, and leaves five instructions for opening it on the comet's fourth return, in 2060. You guide her descendants through the thirty decades between, and choose who tells what to whom. People forget, leave and die, songs drift, and keepsakes are lost.

## Running it

The game is written in Stet, whose pages are experimental, and it has been tried only in Chromium. You need `stet`, and Node 22.15 or later.

    stet run --watch    # serves the page at http://127.0.0.1:8080
    stet test           # runs the tests, some of them in Chromium
    stet prove          # proves the claims
    stet release        # writes the site to site/dist

## Playing it

Pick a person or a keepsake to see what you can arrange, and then let ten years pass. Five cards show how the instructions are faring, and the button with the light bulb offers advice. Here is a first decade to try.

1. Type 8 in "Family no.", and press Enter. One of Tabitha's instructions is "Walk thirty paces east." Press "Bury the box".
2. Pick Ezra, and press "Ask Tabitha" beside the Paces. The page says "Tabitha told Ezra the Paces."
3. Press "At the Inn" to apprentice him there, where his brother lives, and then press "Tell Amos".
4. Pick Amos, who is a fiddler, and press "Make a song". The page says "0 choices left".
5. Press "Let ten years pass". It's now 1770, and the news is that Prudence and Gideon have died. The card for the Paces reads "3 know it", but the other four read "Only Tabitha, 52".

## The rules

### Choices

- A family's number always gives the same family, and the same choices then give the same story.
- Each decade gives you four choices, which come back only as time passes. A talk, a study, an apprenticeship, a wedding, a move, a craft, a carrying and a redeeming each use one. Whatever is refused changes nothing.
- Each choice is reported and written in the chronicle. The news has only what happened by itself.
- The game goes on after an instruction is lost, and ends early only if nobody is left in the valley.

### Learning

- A person learns only from a living teller or a surviving keepsake in their own household. That's so at home, on the hill and as the years pass, so nobody learns just by being at a gathering.
- A child can listen or study at 5, and give a talk at 10. A younger one can still be overheard singing.
- Nobody can be told words that they have already. Other words take the place of theirs, and nothing else changes.
- Unless you arrange it, all that anyone learns is what a child picks up from a song or a keepsake. A song may be misheard, and the right words come only from the right words.
- Every memory, song and keepsake is the founder's own, or came from an earlier one of the same instruction. One that's lost is never handed on and never comes back, and nothing rewrites who learned what from whom.

### Houses and families

- Each of the four houses has six beds, and teaches one trade. A child with no trade can be apprenticed from 8 to 17.
- People marry once, from 18 to 40. Their suitors are grown newcomers of the other sex, who may be up to 44, and another wedding may rename those on offer. A couple share a house for as long as both live.
- Someone over 40 can move house. They bring a living spouse, and each child of the couple who is under 18, has no trade, and lives in the house being left. It makes no difference which parent was picked, or whether the other has died. Everyone else stays, and so do the keepsakes.
- A move needs a bed for everyone who goes, or else nobody moves. The panel, the advice, the report and the chronicle all name everyone who goes.
- A child who lives with a parent goes on doing so until the child is apprenticed or turns 18, or one of them dies.

### Songs and keepsakes

- From 18, a fiddler can make a song of a memory, a weaver a sampler and a smith a brass. Samplers and brass are the keepsakes.
- A house's shelf holds three keepsakes, and no two with the same form, instruction and words.
- A keepsake is in one place at a time, and is studied, puzzled out, burned or neglected only where it hangs. Nothing rewrites where it has been, and one that's lost never moves again.
- One choice **carries** any or all of one house's keepsakes to one other house, even from an empty one. Someone of 18 or over must live there, and its shelf must be able to take them all, or else nothing moves. Each is still the same keepsake, and what was learned from it keeps its house and year.
- A keepsake on a shelf can be **given away**, and is then lost for good. Those who learned from it keep what they know. This uses no choice, and is allowed when none is left.

### The pawnshop

- Only brass is pawned. At the pawnshop it teaches nobody, takes no shelf room and comes to no harm. An instruction whose right words are there isn't lost for good, and its thread isn't broken.
- One choice **redeems** one brass to a house, on the same terms as carrying. Being pawned again starts its time afresh.
- Otherwise it's sold 30 years after it was pawned, as that year ends. So brass that was pawned in 1820 or in 1825 can last be redeemed in 1850, and nothing can be after 2050. A sale is in neither the news nor the chronicle.

### The years

- A memory or a song ends only by death, forgetting or being replaced, and the sharp never forget. A death ends that person's own memories and songs, and no others.
- Left to itself, a sampler can only burn or rot, and brass can only be pawned and then sold. The years carry, redeem and give away nothing.
- The married, farmers and those under 28 or over 40 stay in their house until they die or you move them. Others may marry or leave the valley, and the comet draws some who left back again.
- Nobody is born into a full house. Beds are counted at the end of each five years, so a birth can be dated before the death that made room for it.

### The returns

- The comet returns in 1835, 1910, 1985 and 2060. Everyone in the valley sits for a portrait and pools what they know, in one gathering that never changes afterward.
- Each of them has one vote on each instruction that they remember or sing. Keepsakes and those who are away have none.
- The family can't tell which words are right, so the most votes win. A tie goes to whoever has known their version longest. Making a song of it doesn't restart that time, but forgetting and relearning it does.
- The box opens exactly when it's 2060 and they've settled on the right words for all five.

### The lesson at a return

- At each of the first three returns you may take one lesson, on one instruction that the family has settled on. It uses no choice.
- It's for the children of 5 to 17 who don't have the agreed words. They learn them exactly, right or wrong, as a memory.
- Each child's teller is the eldest of those who said or sang the words and could give that child a talk, by the rules of learning. Of two the same age, it's the one whom the scene names first. A child who has no such teller is left out.
- An offer names the children who would learn, and there's no offer where none would. If one of those returns has no offer at all, one line names any children who were left out, and says why. A return that has any offer never has that line.
- Once the lesson is taken, the scene says who taught whom, and the offers go. Who said what, the verdicts, the tally and the portrait don't change.
- The chronicle and Threads show each child's part as a talk, in the year of the return. It isn't in the news.

### Threads

- The Threads tab traces an instruction from any surviving carrier back to the founder. It shows a keepsake once, where it was made.
- A broken thread ends with the loss that came last in the chronicle, and traces that carrier. A sale is the last thing in its year, and of two sales the later is of the brass that was pawned second.

### The screens

- A keepsake's panel gives its words, its maker and everywhere it has been, and offers it to each person who could study it. Someone who knows three instructions or more shows the offers for one at a time.
- When an instruction's only right words are in pawn or in empty houses, the advice offers to fetch them before anything else, if that's allowed. That isn't so while someone who has left the valley has them too.
- Undo takes back one choice, gift, lesson or decade, and answers every press. A lesson can be undone in its scene, or by turning back time afterward, and either leads to the same gathering with its offers.
- A double click makes one move, since the advice ignores presses for 0.6 seconds after one, and "Let ten years pass" for 0.4.
- With all five instructions lost, the page says so, and that you can turn back time or follow the family to its end.
- On a narrow screen, each decade's news is folded until it's pressed.

### Saved stories

- Every move is saved in your browser, and the page asks before giving up a family. A click in a tab that has fallen behind another only brings it up to date.
- A save opens exactly as it was left, within the limits below, and an impossible move in it is skipped.
- A save records the edition of the rules that it was played under, which is now 2. One from another edition, earlier or later, isn't replayed.
- If a save can't be read, or was played under other rules, the page says which. The save stays untouched, across reloads and in every tab, until you press "Begin again". That leads to the opening screen, with the same family for another edition's save, and a new family for an unreadable one.
- The browser then keeps the unreadable text under "story.unread", in place of any earlier one. If there's no room, the page says so and asks first, and giving the save up leaves the earlier one there. If there's no room for the new story either, you can play on, and the page says that it isn't being saved.

Saves and tabs from older pages have these limits.

- A save with no edition opens, unless a move in it left behind a child who would now come along, which counts as other rules. It's given its edition at the next move or Undo.
- Such a save is retold by today's page. A couple's move is reported under both their names, and one from the very first page may show another verdict where there was a tie.
- Brass that an older save lost to pawn is at the pawnshop, if it isn't yet due to be sold.
- A tab that's still on a page from before lessons can't read a save that has one, until it's reloaded.

## What's proved

`stet prove` shows that these hold for every family and every move. All but the last are proved of the rules up to `Game.play`, which makes each move for the page.

- **Nobody learns except as "Learning" says.** So every surviving instruction traces back to the founder through named carriers.
- **A choice does what it says.** It's accepted exactly when the rules allow it. It then makes that change to the family and no other, and its report names the right people, keepsakes, instruction and houses. A wedding is proved to bring a grown newcomer of the other sex, but that it's the suitor who was shown is only tested.
- **The limits hold** on beds, on the number of keepsakes in a house, on marrying once and on a decade's choices. The game ends early only in an empty valley.
- **Couples and children stay together,** as "Houses and families" says.
- **A keepsake moves only as the rules say,** its past is never rewritten, and brass in pawn is sold neither early nor late.
- **The years do no more than "The years" allows** to memories, songs, keepsakes and where people live. Nobody is born to a trade, and only the living are moved, married or buried.
- **A gathering acts only on what those present know.** Who is there, the votes, the ties and the opening of the box are as "The returns" says.
- **A lesson is offered and taken exactly as its rules say.** That covers who learns, from whom, and who is left out. It changes nothing in the family but those children's words, and never what the gathering settled on.
- **Nobody is blamed for a broken thread who lost it while another carrier still had it.** Every loss is recorded once, as it happens. That the chronicle has the same order is only tested.
- **An unreadable save is replaced only after the browser has stored a copy, or you've agreed to a question.** This is proved of every button on the page. What the question says, and that agreeing lets you go on, are only tested.

## What's only tested

- **What the years bring.** The proofs would also hold if nothing ever happened. So it isn't proved that people are born, leave, come home and die, that things are lost and songs are caught, or at what odds. Nor is which keepsakes a fire or an empty house threatens, what becomes of those who are free to leave, or which couple a baby is recorded under.
- **The chronicle and the news.** The entry for a choice or a lesson is proved right as it's written. That it stays there is only tested, and so is the record of what the years bring.
- **The page.** Tests cover which move a button makes, the rest of saving and opening, Undo, two tabs, the advice, and all that the screens show. That includes the cards, the last decade for redeeming, which thread is traced, and every name in a scene. The artwork was checked by eye.
- **That a save tells the same story from one version to the next.** Three test players each finish 303 families, and their stories must match the edition's fingerprints. That would miss a change that touched none of them.
- **The tables of names and trades.** The claims share with the code the titles in a report, the instructions' words and the trade that each house teaches.
- **That no move panics.** A claim says nothing about one that does.

An audit also plays whole games on whims. After each move it checks who learned what, the keepsakes, the houses, the chronicle and the broken threads, and it works out each verdict and lesson afresh.

Other tests press the buttons on every screen. None may change a game that its tab hasn't shown, make two moves when it's pressed twice, take back more than a step without asking, or drop the focus.

## The code

All of it is in site/src, and most tests lie beside the file that they test.

- **rules/** has the game, with no vars or views. Start with family.stet, in which a `Link` is one carrier's hold on one instruction, and then game.stet, which plays a move. It hands a choice to choices.stet and its wording to reports.stet, time to years.stet, and a return to gathering.stet and lesson.stet.
- **rules/promises/** says what the moves are proved to do. Keep it, and the workings of rules/audit.tests, apart from the code that they check, however alike they look.
- **session.stet** saves a seed and a list of moves, and replays them. Most of its tests are in session_tests/. **story.stet** has the format, and decides whether a save can be opened.
- **app.stet** chooses the screen, **views/** has the screens, and **art/** has the SVG drawings.
- The tests' players are in rules/playthrough.tests, and their families in rules/samples.tests. Add any new screen to `Screen` in fixtures.tests, so that its buttons are pressed too.

A change to a choice, to the odds or to the order in which dice are rolled changes the stories, in the page tests and the audit too. Raise the number in rules/edition.stet, and add its three fingerprints to rules/edition.tests, which fails until you do.

The page uses Stet's look, icons, dialog, tabs, tooltips and extra/zoomable. It leaves out four parts that might have fitted. extra/undo keeps copies in memory, whereas the saved moves can still be undone after a reload. extra/tree_view has no time axis for the threads. Toasts would cover the turn's buttons, so the latest choice is shown beside them. widgets/menus would hide every offer in a crowded panel, and close after each talk, so that panel uses the browser's own accordion.
