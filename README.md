# Until the Comet Returns

In 1760 a woman buries a box under a comet, and leaves five instructions for opening it on the fourth return, in 2060. You guide her descendants through the thirty decades between.

Each decade gives you four choices. Pick a person, and arrange a fireside talk, an apprenticeship, a wedding or a move, or have them make a song or a keepsake. Then let ten years pass. People forget, leave and die. Songs spread by themselves, but their words drift. Samplers burn or rot, and brass is pawned. At each return the family sits for a portrait and pools what it knows, and the Threads tab traces any instruction back to the founder.

The game is saved in your browser, and you can take back choices and decades. A family's number always gives the same family, and the same choices then give the same story.

It's written in Stet, whose pages are experimental. It has been tried only in Chromium.

    stet run --watch    # serves the page, and needs Node 22.15 or later
    stet test           # runs the tests, some of them in Chromium
    stet prove          # proves the claims
    stet release        # writes the site to site/dist

## The rules that it keeps

**A person learns only from a living teller or a surviving object in the same household.** One function, `Family.hand_on`, can teach anyone anything. It's proved to do so exactly when the teller or the keepsake is in the learner's house, and otherwise to change nothing. Births, weddings, moves and the family's other operations are proved to teach nothing, and the dead to know nothing.

**Every surviving instruction traces back to the founder through named carriers.** It's proved that every memory, song and keepsake is the founder's own or came from an earlier one of the same instruction, that the right words come only from the right words, and that `chain` follows those links back to her. Which chain the page asks for, and how it's drawn, are only tested.

**The gathering acts only on what those present know.** It's proved that it hears exactly the memories and songs of the people in the valley, one vote each, and settles on words that one of them has and that no others outnumber. The box can open only in 2060, with the right words for all five among those present. It does open then if nobody there has wrong ones. That the game holds a gathering at each return, how a tie is broken, and that the scenes follow the verdict are only tested.

Everything else is only tested: ages, beds and the limit on choices, the odds, the advice, saving, undo and what the page shows. Whole games are played through, and checked against the first two rules after each move. The artwork was checked by eye.

## Where the brief was silent

- "In the same household" applies to tellers as well as objects. So a gathering teaches nobody anything.
- A keepsake has no voice at a gathering. Someone has to have studied it.
- The family can't tell which words are right. The most voices win, and a tie goes to whoever has known their version longest.
- Those who leave the valley aren't present, though the comet draws some of them home.
- A child can listen at 5, be apprenticed from 8 to 17, and give a talk at 10. A younger one can still be overheard singing.
- A house has six beds and room for three keepsakes. Nobody is born into a full house.
- People marry once, and their suitors are newcomers of the other sex.
- The game goes on after an instruction is lost, and ends early only if nobody is left in the valley.

## The code

- site/src/rules has the game, with no vars or views. Start with family.stet and gathering.stet.
- site/src/session.stet saves a seed and a list of moves, and replays them. So a change to the odds, or to the order in which dice are rolled, changes the stories in saved games and in the page tests.
- site/src/views has the screens, and site/src/art has the SVG drawings.

The page uses Stet's look, icons, dialog, tabs, tooltips and extra/zoomable. It leaves out three parts that might have fitted. extra/undo keeps copies in memory, whereas the saved moves can still be undone after a reload. extra/tree_view has no time axis for the threads. Toasts would cover the turn's buttons, so the latest choice is shown beside them.
