# Notes

## Open questions
None.

## Rules that always hold

### Who may see and do what
| Person | Sees | Does |
|-|-|-|
| A visitor, or someone waiting to be let in | Nothing of the studio | Creates an account, and signs in |
| A student, as the painter | Their thread, its discussion, their own seal and their own notebook | Opens the thread, may move it into a crit, reads in silence, and replies once it has ended |
| A student, as a classmate | Every crit, thread and discussion, who has chosen words, and their own words | Chooses three words, and discusses |
| A tutor | What a classmate sees, each crit's roll, and everyone's email address | Keeps the word list, lets students in, runs crits, moves a thread into one, discusses, ends a silence, and removes a comment or a thread |
| An admin | What a tutor sees | What a tutor does, and gives out roles |

Once a silence has ended, the whole studio sees that thread's seal and everyone's words. A crit narrows what people may do in its paintings, as below.

### The seal
- A thread is opened by a student, in their own name, with a statement and three different words from the tutor's list.
- Nobody but the painter sees the statement or the words until the silence ends.
- Nobody changes a statement or its words, during the silence or after it.

### The silence
- The painter can't post in their thread during the silence, or change its label or its photo.
- A silent painter who has become a tutor can't change anyone's name, since their thread shows names.
- Only a tutor ends a silence, and never on a painting of their own.
- A silence that has ended never starts again.
- The painter can withdraw a thread only while it's silent and nobody has chosen words or commented, so can't read the response and start again with better words. A comment counts even after it's been removed. Otherwise only a tutor takes one down.
- A thread that's taken down leaves nothing behind: its seal, words, comments, notebook and photo go with it. The server's own files can still hold its text for up to two days, and a backup for as long as that's kept.

### Classmates' words
- A classmate chooses three different words from the list that the painter chose from, and counts once.
- Nobody chooses words for their own painting, or for someone else.
- Nobody else sees a classmate's words until the silence ends.
- Nobody's words are added, changed or taken away after the reveal, unless the whole thread is removed.

### The comparison
- An intention came across if at least half of the classmates who chose words picked it, and at least one did. Otherwise it was missed.
- In a thread's own results, every other word that a classmate picked was seen unprompted.
- A crit's summary and a painter's page count a word as seen unprompted in a painting only if at least half of its choosers picked it. Both add up just the revealed paintings in which someone chose words.

### Crits
- Only a tutor sets up, begins, closes or deletes a crit, or changes its roll. One whose own painting is silent in it can't begin it, close it or change its roll.
- A crit's title, brief and word list never change. Its list is the studio's when it was set up, has at least six words, and is the list of all its paintings.
- A roll has 2 to 60 people, each a student when they were put on it. It doesn't change once the crit has closed. Someone who's taken off keeps their painting, and their words still count.
- A crit goes from hanging to looking to closed, and never back. It begins only once it has a painting, and is deleted only while it has none.
- Only a student on the roll hangs a painting, one each, and not once the crit has closed.
- Nobody responds to a crit's painting before the crit begins: there are no words, no comments and no end to its silence.
- Once a crit has begun, no student gets a second seal in it. Nobody withdraws, and a painter whose thread is taken down can't hang another, whatever happens to the roll. The crit keeps who that was, and nothing else of the thread.
- No painter is barred from a crit by a tutor who wasn't told so. If the confirmation didn't say it, nothing is deleted, and the tutor is told why.
- Only students on the roll choose words in a crit. The whole studio may read and discuss.
- A closed crit has no silent painting. Closing ends the remaining silences at one moment, and leaves earlier reveals as they were.
- Nothing about a crit gives away a seal or a classmate's words before that painting's reveal.

### Moving a thread into a crit
- Only its painter or a tutor moves a thread, and only once: while it's silent, from outside any crit into one. It never moves out, or from one crit to another.
- The painter is a student on that crit's roll with no painting in it, and the crit hasn't closed. The thread is then their painting there, and every rule of a crit holds for it.
- A move never changes a seal, and loses nothing that's in the thread. It keeps its address.

### The rest
- Nobody posts in someone else's name, and nobody rewrites a comment. Only its author or a tutor removes one.
- A comment is labeled with the seat that its author had when they posted it: painter, classmate or tutor.
- A pin's number never changes, and never passes to another pin in its thread, even once it has been removed.
- Nobody but the painter ever sees their notebook.
- Nobody is shown another's half-written statement, and signing out leaves none on the device.
- Only a tutor changes the word list, or a name that has been given.

## Other rules that you'd notice

### Settled by the owner
These were open questions, and the owner has accepted each answer. The first five had been holding the release.

- The silence binds a painter only in their own thread. They can explain their painting in a classmate's thread or in a new thread's title, and one who has become a tutor can edit the word list's meanings.
- A painter can open a second thread about the same painting, even after reading the first one's discussion. It can't be in the same crit.
- Withdrawing a thread and opening it again isn't a change to the sealed words, so long as nobody has responded in the app. A comment that was removed before threads remembered that doesn't stop it.
- An account is taken to be a person. Two people can have the same name, a tutor can invite a second address of their own, and a tutor can rename anyone, even an admin.
- A thread that's taken down needn't be erased at once. Its text can stay in the server's files for two days.
- A classmate can't choose words after the reveal, but can still join the discussion.
- If nobody chose words, no intention came across, and the page says that there's nothing to compare.
- A tutor isn't a classmate. They join the discussion, but don't choose words and aren't counted.
- Tutors and admins can't see a seal early either.
- So that nobody can flood the studio, a painter has at most 30 silent threads, and a person at most 200 comments in one thread and 1,000 from one day (in UTC). Removing one makes room.
- A server is one studio, with one word list. Groups share it through rolls.
- A painting that's hung at the last moment doesn't stop a crit from closing, and is revealed with the rest. The confirmation follows the crit while it's open, but can't name a painting that arrives after the tutor has pressed.
- Someone on a roll who's disabled or made a tutor stays on it until a tutor takes them off, and counts toward its 2 to 60, but nobody waits for them. The same goes for an invitation that's withdrawn.
- Only tutors see a roll. A student is told whether they're on it.
- A thread can't move into a crit that has a different word list, even if only a meaning differs, or all its sealed words are on the crit's list. An answer that depended on the sealed words would give them away. So if the studio's list is edited between a crit's set-up and a thread's opening, the painter has to hang afresh.
- A thread that has words or comments can't move into a crit that hasn't begun. It can once the crit has, and brings them along. A comment that has been removed doesn't stop it.
- A thread can't move if someone who isn't on the roll has chosen words for it. A tutor may put them on the roll first, but can't always, as when they've been disabled or made a tutor, or the roll is full. So the painter may have to hang afresh. The refusal doesn't name them, though a painter who has only one chooser can tell.
- A thread can't move if its painter is no longer a student, or if their painting was taken down after the crit began. A tutor can still move the thread of a student who's disabled.
- A latecomer can open a thread outside a crit and read its comments before they seal a painting in the crit.
- Tutors are trusted with the names on invitations, even a tutor who is a silent painter.

### In a crit
- A crit's painting counts toward its painter's 30 silent threads.
- A painter whose thread is taken down before the crit begins may hang another, as one who withdraws may.
- A take-down in a closed crit has no warning about hanging another, since nobody can hang there.
- A crit that has lost all its paintings can be deleted at any stage.
- A student who has been invited can be put on a roll before they accept. One who's disabled or waiting can't.
- Paintings are in the order they were hung, so one that's withdrawn and hung again goes last. A thread that's moved in counts as hung at that moment, though the wall and its painter's page still go by when it was opened.
- "Move into a crit" offers the crits that would take the thread, newest first, and is left out if there are none. If the painter could hang in a crit but this thread can't move there, the thread tells them and tutors why.
- The "Open a thread" form links to each crit in which the student can still hang, newest first. They may still open a thread outside it.
- Following such a link moves all that was entered, with the photo, to the crit's form, apart from a word that isn't on the crit's list. Typing that was already there is listed under the form, with "Continue here". Nothing moves if the link is opened in a new tab, or if they can no longer hang there.
- "Start looking" opens the first painting after the student's own that needs their words, wrapping round, or goes from the beginning if they have none. "Next painting" goes on from the one they're at, and is offered on any that doesn't need their words, such as one that was revealed while they looked.
- The tutor's grid keeps a row for someone who chose words and was then taken off the roll. A painter whose thread was taken down is listed apart from those who haven't hung.

### The others
- A thread outside a crit keeps the word list as it was when it opened. Later changes to the list are for later threads and crits.
- A thread outside a crit can't be opened until the list has six words, or the sealed three would be too easy to guess. The list holds up to 60.
- A word is listed in lower case, and only once, even if a second copy has hidden marks or ligatures.
- A classmate can change their words until the silence ends, and the last three count.
- Words that were chosen still count if their chooser later leaves or becomes a tutor.
- A painter who becomes a tutor is still only the painter in their own threads.
- Until a classmate has chosen words, the page folds the discussion away, so that their first impression is their own. They can unfold it.
- A thread's pins are numbered from 1 as they're posted. Those from before numbers were saved have the ones that they showed at the upgrade, and the next follows the last of those.
- The whole studio can open a painter's page. It and a crit's summary leave out a word that has three zeros.
- A photo is optional, but none can be added later, so either form asks before it seals without one. The page shrinks it to 2,000 pixels a side, which also drops its record of where it was taken.
- A half-written statement is kept on the painter's device until it's sealed, they sign out or someone else signs in there. It outlasts a session that just ends, as after 30 days or a change of password. Its photo isn't, and has to be chosen again after a reload, or after they leave the form by any link but "Hang it in …".
- If the page is reloaded before it hears that a statement was sealed, that screen quotes the statement and asks whether it was saved.
