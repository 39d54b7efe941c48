# Notes

## Rules that always hold

### Who may see and do what
| Person | Sees | Does |
|-|-|-|
| A visitor, or someone waiting to be let in | Nothing of the studio | Creates an account, and signs in |
| A student, as the painter | Their thread, its discussion, their own seal and their own notebook | Opens the thread, may move it into a crit, reads in silence, and replies once it has ended |
| A student, as a classmate | Every crit, thread, discussion and painter's page, who has chosen words, their own words, and whether they're on a roll | Chooses three words, and discusses |
| A tutor | What a classmate sees, each crit's roll, and everyone's email address | Keeps the word list, lets students in, runs crits, moves a thread into one, discusses, ends a silence, and removes a comment or a thread |
| An admin | What a tutor sees | What a tutor does, and gives out roles |

- Until a thread's silence ends, nobody but their owner sees its seal or a classmate's words, not even a tutor or an admin, and nothing about a crit gives them away. After that, the whole studio sees them.
- Nobody but the painter ever sees their notebook.
- Nobody is shown another's half-written statement, and signing out leaves none on the device.
- Only a tutor changes the word list, or a name that has been given.
- A painter who becomes a tutor is still only the painter in their own threads.

### The seal and the silence
- A thread is opened by a student, in their own name, with a statement and three different words from the tutor's list. Nobody ever changes those.
- The painter can't post in their thread during the silence, or change its label or its photo.
- A silent painter who has become a tutor can't change anyone's name, since their thread shows names.
- Only a tutor ends a silence, and never on a painting of their own. It never starts again.

### Classmates' words
- A classmate chooses three different words from the list that the painter chose from, and counts once. Nobody chooses for their own painting or for someone else, and a tutor doesn't choose.
- A classmate can change their words until the reveal, and the last three count, even if they later leave, become a tutor or are taken off a roll. After it, nobody's are added, changed or taken away, unless the whole thread is removed.

### The comparison
- An intention came across if at least half of the classmates who chose words picked it, and at least one did. Otherwise it was missed.
- In a thread's own results, every other word that a classmate picked was seen unprompted.
- A crit's summary and a painter's page count a word as seen unprompted in a painting only if at least half of its choosers picked it. Both add up just the revealed paintings in which someone chose words.

### Comments
- Nobody posts in someone else's name, and nobody rewrites a comment. Only its author or a tutor removes one.
- A comment is labeled with the seat that its author had when they posted it: painter, classmate or tutor.
- A thread's pins are numbered from 1 as they're posted. A number never changes, and never passes to another pin in that thread, even once its own has been removed.

### Crits
- Only a tutor sets up, begins, closes or deletes a crit, or changes its roll. One whose own painting is silent in it can't begin it, close it or change its roll.
- A crit's title, brief and word list never change. Its list is the studio's when it was set up, has at least six words, and is the list of all its paintings.
- A roll has 2 to 60 people, each a student when they were put on it. It doesn't change once the crit has closed. Someone who's taken off keeps their painting.
- A crit goes from hanging to looking to closed, and never back. It begins only once it has a painting. It's deleted only while it has none, which may be at any stage.
- Only a student on the roll hangs a painting, one each, and not once the crit has closed.
- Nobody responds to a crit's painting before the crit begins: there are no words, no comments and no end to its silence.
- Only students on the roll choose words in a crit. The whole studio may read and discuss.
- A closed crit has no silent painting. Closing ends the remaining silences at one moment, even on a painting that was hung just before, and leaves earlier reveals as they were.

### Withdrawing a thread, and taking one down
- The painter can withdraw a thread only while it's silent and nobody has chosen words or commented, so can't read the response and start again with better words. A comment counts even after it's been removed. Otherwise only a tutor takes one down.
- Once a crit has begun, no student gets a second seal in it. Nobody withdraws, and a painter whose thread is taken down is barred from hanging another, whatever happens to the roll. Until it begins, they may hang again.
- No painter is barred from a crit that's still open by a tutor who wasn't told so. If the confirmation didn't say it, nothing is deleted, and the tutor is told why.
- A thread that goes leaves nothing behind: its seal, words, comments, notebook and photo go with it, and a crit keeps only who was barred. The server's own files can still hold its text for up to two days, and a backup for as long as that's kept.

### Moving a thread into a crit
- Only its painter or a tutor moves a thread, and only once: while it's silent, from outside any crit into one. It never moves out, or from one crit to another.
- The painter has to be able to hang there. They're a student on the roll, have no painting in it and aren't barred, and the crit hasn't closed. A tutor can move the thread of a student who's disabled.
- The thread's word list has to be the crit's, down to the meanings, even if the crit's has all its sealed words. An answer that depended on those would give them away. So if the list was edited between the crit's set-up and the thread's opening, the painter has to hang afresh.
- A thread that has words or comments can't move until the crit has begun. A comment that has been removed doesn't count.
- Everyone who has chosen words for it has to be on the roll. A tutor can't add one who's disabled or has become a tutor, or add to a full roll, so the painter may have to hang afresh. The refusal doesn't name them, though a painter who has only one chooser can tell.
- A move never changes a seal, and loses nothing that's in the thread, which keeps its address. It's then the painter's painting in that crit, and every rule of a crit holds for it.
- The thread's page offers the crits that would take it, newest first, and has no button if there are none. If the painter could hang in a crit but this thread can't move there, it tells them and tutors why.

## Other rules that you'd notice

### The studio
- A server is one studio, with one word list. Groups share it through rolls.
- An account is taken to be a person. Two people can have the same name, a tutor can invite a second address of their own, and a tutor can rename anyone, even an admin.
- A silent painter who has become a tutor can still edit the word list's meanings, and choose the name on a new invitation.
- A painter has at most 30 silent threads, in crits or outside them. A person has at most 200 comments in one thread, and 1,000 from one day (in UTC). Removing one makes room.
- The word list holds up to 60 words. A thread outside a crit can't be opened until it has six, or the sealed three would be too easy to guess. The thread then keeps the list as it was.
- A word is listed in lower case, and only once, even if a second copy has hidden marks or ligatures.

### Opening a thread
- A photo is optional, but none can be added later. The page shrinks it to 2,000 pixels a side, which also drops its record of where it was taken.
- "Open a thread" links to each crit in which the student can still hang, newest first. Following a link moves all that was entered, with the photo, to the crit's form, apart from a word that isn't on the crit's list. Typing that was already there is listed under the form, with "Continue here". Nothing moves if the link is opened in a new tab, or if they can no longer hang there.
- A half-written statement is kept on the painter's device until it's sealed, they sign out or someone else signs in there. It outlasts a session that just ends, as after 30 days or a change of password. Its photo has to be chosen again after a reload, or after they leave the form by any link but "Hang it in …".
- If the page is reloaded before it hears that a statement was sealed, that screen quotes the statement and asks whether it was saved.

### Discussions and results
- Until a classmate has chosen words, the page folds the discussion away, so that their first impression is their own. They can unfold it. The discussion stays open after the reveal.
- If nobody chose words, the page says that there's nothing to compare.
- A painter's page and a crit's summary leave out a word that has three zeros.

### In a crit
- A student who has been invited can be put on a roll before they accept. One who's disabled or waiting can't.
- Someone on a roll who's disabled or made a tutor, or whose invitation is withdrawn, stays on it until a tutor takes them off. They count toward its 2 to 60, but nobody waits for them.
- Paintings are in the order they were hung or moved in, so one that's withdrawn and hung again goes last. The wall and a painter's page go by when a thread was opened.
- A latecomer can hang after the crit has begun, even one who has read the comments on their own thread outside it.
- "Start looking" opens the first painting after the student's own that needs their words, wrapping round, or goes from the beginning if they have none. "Next painting" goes on from the one they're at, and is offered on any that doesn't need their words, such as one that was revealed while they looked.
- The tutor's grid keeps a row for someone who chose words and was then taken off the roll. A painter who's barred is listed apart from those who haven't hung.
- The confirmation for closing follows the crit while it's open, but can't name a painting that arrives after the tutor has pressed.
