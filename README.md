# The Headmaster's Teapot Rebus

The headmaster has become a teapot, and can only give orders by rattling his lid at things. Line up the objects on the shelves with + and −, so that BOAT − BAT + PEN leaves the letters of OPEN, and then press **Rattle the lid**. Matron carries off whatever you've used.

- The story has 22 orders in six rooms. Lost Property has as many more as you like, in numbered boxes that are the same for everyone.
- In the **Staff Room**, you can set a room of your own words, reword it, and send it or print it.
- **Hint** points out one object at a time. If a right sum uses up something that another order needs, the page says so, and you can take it back.
- In any window of at least 360 by 500, the orders, the line, the message and the buttons stay in sight while you use the shelves, and each shelf can be scrolled clear of them. A line that's too long for the space scrolls within the blackboard. That size is the part of the window which the page gets.
- Each solved rebus becomes a picture card. Send its link for a friend to decode, save it as an SVG picture, or print them all. Taking an order back removes its card, but links that you've sent still work.
- Cards are kept in the browser, where they outlast a crash, and there's no server. A link holds its card's or its room's answers, encoded but not secret.

It's written in Stet, whose pages are experimental, and it has been tried only in Chromium. The commands need Node 22.15 or later, and some tests need Chromium.

    stet run --watch    # serves the page, and prints its address
    stet prove
    stet test           # with --scripts, it also runs test/, in a real browser
    stet release        # writes the site to site/dist, which works in any folder

## Rules that the owner has settled

- A card lasts only as long as its order. Taking the order back deletes the card at once, and that's the only way out of a dead end.
- An unfinished line isn't saved. It goes on a reload or on leaving the room, and another tab's order can wipe it.
- Saved cards are set aside without a word. A save that can't be read is passed over, though the browser keeps a copy, and opening a box deletes any cards saved for it that don't fit its stock.
- A box may allow a sum of one object. About one in forty does, such as box 33, which asks for ACT and has a CAT.
- A tab that missed a dead end isn't refused its next order, so there may be two cards to take back.
- A room that's reworded to match another becomes one with it, without a warning, and is refused if both have cards.
- Going Back to a reworded room's old link opens it afresh, like any old link.
- If storage is all but full, a rewording may be half saved. The page says that it couldn't save, and no card is lost.
- Just after a crash, the front page may open at a finished room.

## Setting a room

In the Staff Room, anyone can set a room of their own words and send it.

- **Typing.** A room has one to four orders, each with an optional plea of up to 80 characters, and an optional title of up to 30. An order is 3 to 8 letters from A to Z, in either case, once it's trimmed. Empty rows are skipped. Anything else, or a repeated word, is refused beside its row. Anagrams are allowed. A character is what a reader would count as one, such as an accented letter or a family emoji, though piled-up accents may not take a text past 64 bytes for each character that it's allowed. A title or a plea that's only spaces counts as missing.
- **Stocking.** Each order gets a sum of at most five objects, and none is shared. Together the sums have as few objects as can be. Decoys make them up to 10, 15 or 20, whichever is the first that's enough. No object is stocked that alone spells one of the orders. There are 28 objects that only set rooms have. The same typing always gives the same link.
- **Refusing.** If there are no such sums, the page names every word that can't be stocked even alone, or else the first that can't be stocked with those above it. It answers within three seconds.
- **Sending.** The setter sees the sums, and can copy the link, play the room, or print a worksheet, which has its answers on a separate sheet. These are put away as soon as the typing changes. The link carries the whole room. One that can't be read, or whose room breaks these limits, gets the spilled-tea page and saves nothing.
- **Playing.** Every rule of the other rooms applies, and any right sum counts. The title and pleas show as plain text, just as typed, and the page supplies any that are missing. Finishing leads to the Staff Room.
- **Keeping.** Each set room has its own progress, and its cards join the album. The Staff Room lists each room that was set or opened in this browser, once, oldest first. Rooms that are opened together may be in any order among themselves. A row shows the title, the orders, how many are given, and each plea that was typed, whole and with its order. Forget's question shows the same, and forgetting a room removes it and its cards. A room is known by its link, so setting the same words with a different title or plea makes another room. If one is forgotten while another tab has it open, it starts afresh there, and is listed again once an order is given.
- **Phones.** At 360 by 640, a room opens with two whole shelves in sight, and each shelf can be scrolled clear of the blackboard. To leave space, a title scrolls after two lines, and a plea after five. A finished room shows its last card, which may cover the second shelf if it has too many objects for one row.

### Rewording

Each room in the list has **Reword**, even one that a friend sent.

- **Typing.** The title and each order's plea can be edited, within the limits above, and the orders can't. One that the page supplied shows as empty. Text that's too long is refused beside its field, and the typing is kept. **Cancel** or Escape leaves the room as it was.
- **Saving.** The room keeps its orders, its shelves, its cards and its place in the list. Its sums, link and worksheet are then offered in place of any other room's, until the typing for a new room changes. Saving without a change offers the same, and changes nothing.
- **Links.** The room gets a new link. If it was set in the Staff Room, that's the link which typing it that way would have given. The old link opens with the old wording and starts afresh, as a forgotten room's does, even in a tab that has it open.
- **Two rooms alike.** The new link may be that of another room in the list. The two then become one, in the reworded room's place, with the cards of whichever has any. If both have cards, some would be lost, so the wording is refused until one room is forgotten.
- **Another tab.** New wording is refused if the room has meanwhile been reworded or forgotten in another tab.
- **Phones.** All of this can be done at 360 by 640.

### These must always hold

- Any room that opens, from any link, can be finished without reusing an object. Valid words are refused only when no such room exists.
- Every room that's set or opened is listed, once, until it's forgotten or reworded, whatever other tabs are opening, and however briefly it was open.
- A room that's been forgotten or reworded comes back only if it's set, its link is opened or an order is given in it afterwards.
- Setting, playing or forgetting one room never changes another's cards.
- Rewording a room never changes its orders or its shelves, and never loses its cards.
- A link that's been sent goes on opening, with the wording that it was sent with.
- The story and every box keep their orders and shelves, and old saves and card links still work. An earlier release's list of rooms is kept, in its order.

## The rules, and what's proved

Each rule here is proved for every input, provided that its code doesn't hang or panic. That the page uses the rules rightly is mostly only tested, as "Where the proofs stop" explains. A repeated letter counts each time.

| Rule | Where, in site/src |
|-|-|
| Subtraction removes exactly the named letters. It's refused if any is missing, and otherwise allowed. | letters.stet |
| A line is worked from left to right. It never owes a letter, even for a step, and never has an object twice. Adding an object, changing its sign (which moves it to the end) or taking it out is refused for no other reason, and a refusal changes nothing. The last object can always be taken out. | rebus.stet |
| A line becomes a card just when its remainder has precisely the word's letters, in any arrangement. No card has a wrong sum, even one from a link or a save. | card.stet |
| A line that spells the chosen order gives that one, if it's waiting, even where another is its anagram. Otherwise it gives the first waiting order that it spells, if there is one. The page gives only an order that was picked in this way. | visit.stet, app.stet |
| An order is accepted just when it's waiting to be given and all its objects are still in the room. Matron takes those and no others. No object is used for two of a room's orders. Taking a card back removes that card and no other, not even another sum for the same order. | visit.stet |
| The solver finds a way to finish a room whenever there is one, and it keeps the cards that are already made. The room can still be finished after following a hint. | solver.stet |
| A dead end is reported just when the cards that are made leave no way to finish the room, and it names the first card after which that was so. If the room could be finished before the latest card, then that's the one named, and taking it back ends the dead end. | solver.stet |
| A letter of the order is marked as found as many times as both the order and the remainder have it. | play/marks.stet |
| A room opens with its own saved cards and no others. One is left out only if it can't be read or breaks a rule. | visit.stet, save.stet |
| The saved cards that count for a room never share an object or an order, and a box has at most four. The next box is the first that has fewer. That the album and the next box count every good card is only tested. | save.stet |
| Saving a room records all its cards, and forgetting one removes them. Neither touches another room's. No two rooms share a save, and each link has its own. | save.stet, room.stet, staff/link.stet |
| Taking an order back never makes a save for a room that has none, such as one that's been forgotten. | save.stet |
| Taking in the rooms that have been opened lists each of them and no other, and changes no entry that was there. An opening counts once, so while it's on record it can't bring back a room that has gone. Forgetting a room takes it off the list. Rewording takes off the old link, and gives its place to the new. Neither changes any third room's entry. | roll.stet |
| A room is forgotten only after a question has been answered yes. That it's the room which was asked about is only tested. | app.stet |
| Moving a reworded room's cards to its new link loses none, and leaves none under the old link. If another room has the new link, its cards are kept too, so the move is refused just when both rooms have some. A refusal or an unchanged link changes no cards, and no third room's are ever touched. | save.stet |
| Words are stocked just when each can have a sum of at most five objects, with no object shared and none that alone spells one of the words. The chosen sums keep to that, with as few objects in all as can be. A refusal names just the words that can't be stocked alone, or if there are none, the first that can't be stocked with those above it. | staff/stocking.stet |
| Typing in which no fault was found gets a link just when it has a word and its words can be stocked. Finding the faults is only tested, and so is that the link opens with what was typed. | staff/typing.stet |
| Once it's trimmed and in lower case, a friend's guess is right just when it's the card's word. Otherwise it's an anagram if it has precisely the letters that the sum leaves, and wrong if it hasn't. The jumbled clue has the word's letters, and doesn't spell it unless they're all alike. | cards/puzzle.stet |

Four more rules hold because they're checked on every call, and a room that fails is refused or causes a panic. That good rooms pass these checks is only tested.
- Every room and box is stocked so that all its orders can be made without reusing an object. A room is made only if its answers can all be played (room.stet).
- A room from any link has one to four orders of 3 to 8 letters, sums of at most five, the first of 10, 15 and 20 objects that's enough, and no object that alone spells an order. Its title and pleas fit their limits, though how characters are counted is only tested (staff/link.stet).
- A reworded room has the same orders, sums and shelves. Saving would panic otherwise, before it changed anything (staff/link.stet).
- Every box has four orders. Stocking would panic otherwise (lost_property.stet).

### Where the proofs stop

- What the page draws is only tested, and so is that each button hands these rules the right line, order, guess or room. The two rules in app.stet also rely on Stet's experimental model of pages.
- The rules on saving, forgetting and moving cards are about the save as the page holds it in memory. The code that applies them and writes to the browser (progress.stet) is only tested, and so is reading a card back. So it's tested, and not proved, that your cards are still there after a reload or a rewording.
- The rules on the list of rooms are about its entries as one tab holds them in memory. Writing them to the browser, and so all that happens between tabs or in a crash, is only tested (listing.stet). So are the list's order, that no room shows twice, and joining it with an earlier release's list.
- A crash can take a change to the list that was made a moment before it. It can also take a room whose tab was closed within about a tenth of a second, if the page hasn't been opened since.
- A tab that missed another's order can play on past a dead end. Taking back the named card may then not be enough, and the next wrong turn is named.
- A box's saved cards are checked against its own shelves and orders only when it's opened, since checking every box would be slow. So if a save is edited by hand to give a box another's cards, they count for the album and the next box until that box is opened, which removes them.

## What's only tested

- That stocking succeeds, for the story's six rooms and for 105 boxes. For the other boxes, a test shows that no three orders can use up every sum for a fourth. That the stocking then finds one is argued in that test, and isn't proved.
- That rooms keep their orders and stock, which saved progress relies on. Those 105 boxes are pinned in pinned_boxes.txt, and have every word and object among them. A save of the whole story is pinned too.
- That the solver returns, and doesn't panic. It's compared with trying every sum, in every position of the six rooms and of four boxes.
- That the link which the Staff Room makes can be read back, with the same words, title and pleas, and that the same typing gives the same one. One link is pinned with its shelves.
- That rewording gives the link its new title and pleas, holds them to the limits for setting a room, and gives the link that setting would. That it's refused for a room that has gone in another tab. That the old link still opens as it did, and that the room keeps its place in the list and its cards theirs in the album.
- That the list agrees with a plain model as several tabs set, open, play, forget and reword rooms. test/list_of_rooms.mjs also opens eight links at once in Chromium, closes tabs as soon as they show, and kills the browser.
- What a row and Forget's question show, that a damaged link saves nothing, and what the worksheet has on it. The fullest one fits a sheet.
- That a card survives being saved or put in a link, and that the album has those of every room.
- That cards outlast a crash, which a test imitates by undoing the browser's ordinary writes, and that a save from an earlier release is carried over.
- That the printed album and a saved picture leave out the answers. The album is read back under Chromium's print styles.
- What the page draws and what its buttons do. Page tests play the whole story, read back the blackboard and the cards, and try several tabs, damaged saves and a phone's screen.
- That the blackboard stays in sight and each shelf can be scrolled clear of it, in 24 windows from 360 by 500 to 1920 by 1080, with lines of 1, 5 and 20 objects.
- That a card of up to 15 objects shows its whole sum, that the blackboard doesn't cover the shelf button that Tab reaches, and that the page's own links lead to real screens.

Speed was measured by hand. Stocking took at most 0.35 s in Chromium for the hardest words that a search found, and 1.2 s with the processor slowed four times. A hint took about 50 ms in the slowest of 386 large set rooms, but a link made by hand, with 20 objects chosen to overlap, could take a few seconds.

How the drawings look was judged by eye, and a worksheet printed from Chromium came to two sheets. No test covers the animation, how the sounds sound, that the print dialog opens, or how the cards fall on sheets of paper.

## The code

In site/src, school.stet has the story, lost_property.stet stocks the boxes, progress.stet keeps the cards in the browser, and save.stet says which of them count. listing.stet keeps the list of set rooms, by the rules in roll.stet. play/ is a room's screen, with its state in game.stet. cards/ has the picture cards, staff/ has the Staff Room with its stocking, links and rewording, art/ has the drawings, and proofs/ has the solver's lemmas.

Cards are saved in the storage area `:unsent`. Earlier releases used `:local`, which stands in while there's no readable save in `:unsent`, and is never written. So one of those releases won't show the cards made since, and this one ignores what it saves from then on.

The list of set rooms is kept in `storage.records`, with a key for each opening. Those take a moment to save, during which the browser asks before the tab is closed, so an opening is first noted in `:local`. If the browser refuses IndexedDB, the page says that it can't save, and a room that's forgotten or reworded is back after a reload. An earlier release's list stays in `:unsent`, and heads the new one. Its rooms can be forgotten and reworded, but none is added, so that release would list a newer room only if it has been played.

The page uses Stet's look, icons, tabs, dialogs and toasts, and extra/sortable for the letters that a friend rearranges. It leaves out these:
- extra/sortable for the line, since reordering a line can't change its remainder, and could only get it refused.
- extra/data_table for the list of set rooms, which has only links and buttons, with nothing to sort or filter.
- Tooltips, since every object's name has to be in sight at once.
- Shortcuts, since there are only three commands, and they're side by side.
