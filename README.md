# The Headmaster's Teapot Rebus

The headmaster has become a teapot, and can only give orders by rattling his lid at things. Line up the objects on the shelves with + and −, so that BOAT − BAT + PEN leaves the letters of OPEN, and then press **Rattle the lid**. Matron carries off whatever you've used.

- The story has 22 orders in six rooms. Lost Property has as many more as you like, in numbered boxes that are the same for everyone.
- **Hint** points out one object at a time. If a right sum uses up something that another order needs, the page says so, and you can take it back.
- Each solved rebus becomes a picture card. Send its link for a friend to decode, save it as an SVG picture, or print them all. Taking an order back removes its card, but links that you've sent still work.
- Progress is kept in the browser, and there's no server. A link holds its card's answer, encoded but not secret.

It's written in Stet, whose pages are experimental, and it has been tried only in Chromium. The commands need Node 22.15 or later, and some tests need Chromium.

    stet run --watch    # serves the page, and prints its address
    stet prove
    stet test
    stet release        # writes the site to site/dist, which works in any folder

## The rules, and what's proved

These are proved for every input, for calls that return. A repeated letter counts each time.

| Rule | Where, in site/src |
|-|-|
| Subtraction removes exactly the named letters. It's refused if any is missing, and otherwise allowed. | letters.stet |
| A line is worked from left to right. It never owes a letter, even for a step, and never has an object twice. Putting an object on the end is refused for no other reason, and a refusal changes nothing. | rebus.stet |
| A line becomes a card just when its remainder has precisely the word's letters, in any arrangement. No card has a wrong sum, even one from a link or a save. | card.stet |
| An order is accepted just when it's waiting to be given and all its objects are still in the room. Matron takes those and no others. No object is used for two of a room's orders. | visit.stet |
| Every room, and every box of lost property, is stocked so that all its orders can be made without reusing an object. | room.stet |
| When the solver finds a way to finish a room, that way keeps these rules, and the cards that are already made. | solver.stet |

The last two hold because the answers are checked on every call. A room is made only if its answers can all be played, and the same goes for what the solver proposes.

## What's only tested

- That stocking succeeds. That's tested for the story's six rooms, and for a dozen boxes.
- That the solver finds a way whenever there is one, which the hints and the notice of a dead end rely on. It's compared with trying every sum, on small rooms.
- That taking an object out of the line is refused only when a later subtraction needs it.
- That a card survives being saved or put in a link, and how a friend's guess is marked.
- What the page draws and what its buttons do. Page tests play the whole story, read back the blackboard and the cards, and try several tabs, damaged saves and a phone's screen.

How the drawings look was judged by eye. No test covers the animation, how the sounds sound, or printing.

## The code

In site/src, school.stet has the story, lost_property.stet stocks the boxes, and progress.stet saves the cards. play/ is a room's screen, with its state in game.stet. cards/ has the picture cards, and art/ has the drawings.

The page uses Stet's look, icons, tabs, dialogs and toasts, and extra/sortable for the letters that a friend rearranges. It leaves out these:
- extra/sortable for the line, since reordering a line can't change its remainder, and could only get it refused.
- Tooltips, since every object's name has to be in sight at once.
- Shortcuts, since there are only three commands, and they're side by side.
