# The Headmaster's Teapot Rebus

This is a word game for the browser. The headmaster has become a teapot, and can only give orders by rattling his lid at things. You spell each order by adding and subtracting the names of the objects in the room, and it becomes a picture card for a friend to decode. You can also set a room of your own words, such as a birthday message or the week's spellings.

## Start the game

You need Stet, and Node 22.15 or later. Run this in the project's folder, and open the address that it prints.

    stet run --watch

The game has no server of its own, so `stet release` writes a site to site/dist that works in any folder of any host. Stet's pages are experimental, and this one has been tried only in Chromium.

### Play the first order

1. The game opens in the Study, and asks for OPEN.
2. Press **+** under BOAT, **−** under BAT, and **+** under PEN. That leaves the letters of OPEN.
3. Press **Rattle the lid**. Matron carries off the three objects, and you have your first card.

### Set a room and send it

1. Press **Staff Room**. Type `Mum` as the title and `DEAR` as order 1.
2. Press **Stock the room**. The page shows the answer, LADDER + CANE − CANDLE = DEAR.
3. Press **Copy link**, and open the link in another browser, as a friend would. It shows a room called "Mum", which asks for DEAR. To reach a friend's computer, the link has to come from a site that you've published.

## What's proved, and what's only tested

    stet prove            # proves the claims
    stet test --scripts   # runs the tests, some of which need Chromium

**The heart of the game is proved.** That covers working a sum, giving an order, hints and dead ends, stocking a set room, which saved cards count, and how the list of rooms changes. Below, a file in brackets, as in [rebus.stet], means that the bullet's sentences before it are proved there for every input, provided that the code doesn't hang or panic. The proofs in app.stet also rely on Stet's experimental model of pages.

**A few rules are checked on every call,** and say so. A room that fails such a check is refused, or causes a panic before anything is changed. That good rooms pass is only tested.

**Every other rule is only tested,** and so are these jobs, on which the proved rules depend.

- **The page.** No proof says what it draws, or that a button hands the rules the right line, order, guess or room. Tests play the whole story, follow the page's links, and read back the screens and the printed pages. They try the blackboard in 24 windows, with lines of 1, 5 and 20 objects.
- **The browser's storage.** The proofs are about the cards and the list as one tab holds them in memory. Writing them, reading them back, and using an earlier release's list are only tested, as is all that happens between tabs or in a crash. The list is compared with a plain model as several tabs act on it, and test/list_of_rooms.mjs opens eight links at once and kills a real Chromium.
- **Links.** Tests show that a card or a room comes back from its link as it went in, and that the faults in typing are found. They also check how characters are counted.
- **Stocking the story and the boxes.** The six rooms and 105 boxes are stocked, and compared with a pinned save and with pinned_boxes.txt. For the other boxes, a test shows that no three orders can use up every sum for a fourth, and its comment argues that stocking then finds one.
- **That the solver returns.** It's compared with trying every sum, in every position of the six rooms and of four boxes.

**Some things were only tried by hand.** Stocking the hardest words that a search found took 0.35 s, or 1.2 s with the processor slowed four times. The slowest hint in 386 large set rooms took about 50 ms, though a link made by hand with 20 overlapping objects could take a few seconds. The drawings were judged by eye. No test covers the animation, the sounds, that the print dialog opens, or how cards fall on sheets of paper.

## The rules

### These must always hold

- Every room that opens, from the story, a box or any link, can be finished without reusing an object. This is checked on every call, in room.stet.
- Valid words are refused only when no room can be stocked for them [staff/stocking.stet, staff/typing.stet].
- Every room that's set or opened is listed, once, until it's forgotten or reworded, whatever other tabs are opening, and however briefly it was open.
- A room that's been forgotten or reworded comes back only if it's set, its link is opened or an order is given in it afterwards.
- No two rooms share a save, and saving or forgetting one leaves the others alone [room.stet, staff/link.stet, save.stet]. So setting, playing or forgetting a room never changes another's cards.
- Rewording a room never loses its cards [save.stet]. Nor does it change its orders, sums or shelves, which is checked on every call, in staff/link.stet.
- A link that's been sent goes on opening, with the wording that it was sent with, even if its card has been taken back.
- Old saves and links still work. So the story and every box keep their orders and shelves, and an earlier release's list of rooms is kept, in its order.

### Playing

- The story has 22 orders in six rooms. Lost Property has as many more as you like, in numbered boxes that are the same for everyone. Each box has four orders, which is checked on every call. About one box in forty allows a sum of one object, such as box 33, which asks for ACT and has a CAT.
- Subtraction removes exactly the named letters, and a repeated letter counts each time. It's refused just when one is missing [letters.stet].
- A line is worked from left to right. It never owes a letter, even for a step, and never has an object twice. Adding an object, changing its sign (which moves it to the end) or taking it out is refused for no other reason, and a refusal changes nothing. The last object can always be taken out [rebus.stet].
- A letter of the order is marked as found as many times as both the order and the remainder have it [play/marks.stet].
- A line becomes a card just when its remainder has precisely the word's letters, in any arrangement. No card has a wrong sum, even one from a link or a save [card.stet].
- A line gives the chosen order if that's waiting and the line spells it. Otherwise it gives the first waiting order that it spells, if any. The page gives no order in any other way [visit.stet, app.stet].
- An order is accepted just when it's waiting and all its objects are still in the room. Matron takes those and no others, so no object serves two orders. Taking an order back removes its card and no other, not even another sum for the same order [visit.stet].
- A hint is found whenever the room can be finished with the cards already made, and it still can be after following the hint [solver.stet]. **Hint** points out one object at a time.
- A dead end is reported just when the cards leave no way to finish the room, and it names the first card after which that was so. If the room could be finished before the latest card, then taking that one back ends it [solver.stet]. Taking an order back is the only way out. A tab that missed a dead end isn't refused its next order, so there may be a second wrong turn, which is named next.

### Cards and saving

- A card lasts only as long as its order. You can send its link, save it as an SVG picture, or print the album, which has every room's cards. The picture and the printed album leave out the answers. A link holds its card's or room's answers, encoded but not secret.
- Once it's trimmed and in lower case, a friend's guess is right just when it's the card's word. Otherwise it's an anagram if it has precisely the letters that the sum leaves, and wrong if it hasn't. The jumbled clue has the word's letters, and doesn't spell it unless they're all alike [cards/puzzle.stet].
- Cards are kept in the browser, and outlast a crash, though just after one the front page may open at a finished room. An unfinished line isn't saved. It goes on a reload or on leaving the room, and another tab's order can wipe it.
- Saving a room records all its cards. It opens with those and no others, leaving one out only if it can't be read or breaks a rule. The cards that count for a room never share an object or an order [save.stet, visit.stet].
- A box has at most four cards that count, and the next box is the first that has fewer [save.stet]. That the album and the next box count every good card is only tested.
- Bad saves are set aside without a word. One that can't be read is passed over, though the browser keeps a copy. Checking every box would be slow, so cards that don't fit a box's stock go on counting until that box is opened, which deletes them.

### Setting a room

- A room has one to four orders, each with an optional plea of up to 80 characters, and an optional title of up to 30. Once it's trimmed, an order is 3 to 8 letters from A to Z, in either case. Empty rows are skipped, and anagrams are allowed. Anything else, or a repeated word, is refused beside its field, and the typing is kept.
- A character is what a reader would count as one, such as an accented letter or a family emoji. Piled-up accents may not take a text past 64 bytes for each character that it's allowed. The title and pleas show as plain text, just as typed, and the page supplies any that's empty or only spaces.
- Each order gets a sum of at most five objects. No sum shares an object, or has one that alone spells an order, and together they have as few as can be. If there are no such sums, the page names every word that can't be stocked even alone, or else the first that can't be stocked with those above it [staff/stocking.stet]. It answers within three seconds.
- Decoys make the objects up to the first of 10, 15 and 20 that's enough, and none of them spells an order either. There are 28 objects that only set rooms have.
- A link carries the whole room, and the same typing always gives the same link. A room is known by its link, so another title or plea makes another room, with its own progress.
- A link that can't be read, or whose room breaks the limits on its orders, its text, its objects or the length of a sum, gets the spilled-tea page and saves nothing. The limits are checked on every call, in staff/link.stet.
- A room that's just been set or reworded is on offer, in place of any other, until the typing for a new room changes. The setter sees its sums, and can copy the link, play it, or print a worksheet, which fits one sheet and has the answers on a second.
- A set room is played like any other, so any right sum counts. Finishing it leads to the Staff Room.

### The list of rooms

- The Staff Room lists its rooms oldest first, though those that were opened together may be in any order. A row shows the title, the orders, how many are given, and each plea that was typed, whole and with its order. Forget's question shows the same.
- Taking in the rooms that have been opened lists each of them and no other, and changes no entry that was there. An opening counts only once while it's on record [room_list/rules.stet].
- A room is forgotten only after a question has been answered yes. It then loses its entry and its cards, and no other entry changes. Taking an order back never gives it a save again [app.stet, room_list/rules.stet, save.stet].
- The old link of a forgotten or reworded room starts afresh. That's so on going Back to it, and in a tab that has it open, where giving an order lists the room again.
- A crash can take a change to the list that was made a moment before. It can also take a room whose tab was closed within about a tenth of a second, if the page hasn't been opened since. While the list is being saved, the browser asks before the tab is closed.
- If the browser refuses IndexedDB, the page says that it can't save, and a forgotten or reworded room is back after a reload. If storage is all but full, the page says the same, and a rewording may be half saved.

### Rewording

- Any listed room can be reworded, even a friend's. Its title and pleas can be edited, within the limits for setting a room, and any that the page supplied shows as empty. **Cancel** or Escape leaves the room as it was, and so does saving without a change.
- The room gets a new link. If it was set in the Staff Room, that's the link which typing it that way would have given. Its cards keep their place in the album.
- The new link takes the old one's cards, and its entry in the list. If another room has that link already, the two become one, with the cards of whichever has any. If both have cards, the wording is refused and no card moves. No third room's cards or entry change [save.stet, room_list/rules.stet]. There's no warning before two rooms become one.
- New wording is refused if the room has meanwhile been reworded or forgotten in another tab.

### Small windows

These sizes are of the part of the window that the page gets.

- In any window of at least 360 by 500, the orders, the line, the message and the buttons stay in sight while you use the shelves, and each shelf can be scrolled clear of them. A line that's too long scrolls within the blackboard.
- The blackboard never covers the shelf button that Tab reaches, and a card of up to 15 objects shows its whole sum.
- At 360 by 640, a room can be reworded, and it opens with two whole shelves in sight. To leave space, a title scrolls after two lines, and a plea after five. A finished room shows its last card, which may cover the second shelf if it has too many objects for one row.

## The code

The code is in site/src, and each file begins by saying what it's for.

| Where | What's there |
|-|-|
| letters, rebus, card, visit, solver | The rules of play, with the solver's lemmas in proofs/ |
| room, school, lost_property | The kinds of room and their addresses, the story, and the boxes |
| progress, save | The cards in the browser, and which of them count |
| room_list/ | The list of rooms, which is used through room_list.stet, with its rules, its store and its view |
| staff/ | The Staff Room, with its stocking, links and rewording |
| play/, cards/, art/ | A room's screen, the picture cards, and the drawings |
| testing/ | The steps, sample rooms and handwritten saves that the tests share |

Cards are saved in the storage area `:unsent`. The first releases used `:local`, which stands in while there's no readable save in `:unsent`, and is never written. So those releases won't show newer cards, and this one ignores what they save from then on. The list is kept in `storage.records`, as room_list/store.stet explains. An earlier release's list stays in `:unsent` and heads it. No room is added to that one, so the earlier release would list a newer room only if it has been played.

The page uses Stet's look, icons, tabs, dialogs and toasts, and extra/sortable for the letters that a friend rearranges. It leaves out these parts.

- The line doesn't use extra/sortable, since reordering can't change its remainder, and could only get it refused.
- The list of rooms doesn't use extra/data_table, since it has nothing to sort or filter.
- There are no tooltips, since every object's name has to be in sight at once.
- There are no shortcuts, since the only three commands are side by side.
