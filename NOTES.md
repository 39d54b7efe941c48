# Notes

## Open questions
The brief leaves these open. Each has the answer that the app gives today.

### To settle before a release
Each of these answers lets someone do harm.

- **Does the silence bind a painter outside their own thread?** No. They can explain their painting in a classmate's thread, or in the title of a new thread, which they can then withdraw. One who has become a tutor can also edit the word list's meanings. The alternative is that a silent painter posts and opens nothing, but then nobody could discuss anything on a day when the whole class has work up.
- **Can a painter open a second thread about the same painting?** Yes, even with the same title, after reading the first one's discussion, and so seal better words. The first thread stays. The alternatives are one silent thread for each painter, or a tutor's approval of each.
- **Is withdrawing a thread and opening it again a change to the sealed words?** It's allowed until someone has responded in the app, though the painter may have heard talk in the room. Nor is it stopped by a comment that was removed before threads remembered that. The alternative is that only a tutor takes a thread down.
- **Is an account a person?** The app assumes so. Two people can have the same name, and a tutor can invite a second address of their own, which then counts as a classmate. A tutor can also rename anyone, even an admin. The alternative is that names are unique, and only an admin lets people in or renames them.
- **Must a thread that's taken down be erased at once?** Its text can stay in the server's files for two days. Most of that is the day for which Stet keeps replies, so that a save isn't made twice.

### The others
- **Can a classmate choose words after the reveal?** No. They couldn't count, and by then the sealed words are on the screen. A latecomer can still join the discussion.
- **What if nobody chose words?** Half of nobody is nobody, so the brief's rule alone would let every intention come across. Here none does, and the page says that there's nothing to compare.
- **Is the tutor a classmate?** No. A tutor joins the discussion, but doesn't choose words and isn't counted.
- **Does "nobody else" include the tutor?** Yes, and the admin too.
- **How much may one person post?** The quotas below are guesses at far more than a class needs. They're in share/limits.stet.
- **Is there more than one class?** No. One server is one studio, with one word list.

## Rules that always hold

### Who may see and do what
| Person | Sees | Does |
|-|-|-|
| A visitor, or someone waiting to be let in | Nothing of the studio | Creates an account, and signs in |
| A student, as the painter | Their thread, its discussion, their own seal and their own notebook | Opens the thread, reads in silence, and replies once it has ended |
| A student, as a classmate | Every thread and discussion, who has chosen words, and their own words | Chooses three words, and discusses |
| A tutor | What a classmate sees, and everyone's email address | Keeps the word list, lets students in, discusses, ends a silence, and removes a comment or a thread |
| An admin | What a tutor sees | What a tutor does, and gives out roles |

Once a silence has ended, the whole studio sees that thread's seal and everyone's words.

### The seal
- A thread is opened by a student, in their own name, with a statement and three different words from the tutor's list.
- Nobody but the painter sees the statement or the words until the silence ends.
- Nobody changes a statement or its words, during the silence or after it.

### The silence
- The painter can't post in their thread during the silence, or change its label or its photo.
- A silent painter who has become a tutor can't change anyone's name, since their thread shows names.
- Only a tutor ends a silence, and never on a painting of their own.
- A silence that has ended never starts again.
- The painter can withdraw a thread only while it's silent and nobody has chosen words or commented, so can't read the response and start again with better words. A comment counts even after it's been removed. Otherwise only a tutor takes one down.
- A thread that's taken down leaves nothing behind: its seal, words, comments, notebook and photo go with it. The server's own files can still hold its text for up to two days, and a backup for as long as that's kept.

### Classmates' words
- A classmate chooses three different words from the list that the painter chose from, and counts once.
- Nobody chooses words for their own painting, or for someone else.
- Nobody else sees a classmate's words until the silence ends.
- Nobody's words are added, changed or taken away after the reveal, unless the whole thread is removed.

### The comparison
- An intention came across if at least half of the classmates who chose words picked it, and at least one did. Otherwise it was missed.
- Every other word that a classmate picked was seen unprompted.

### The rest
- Nobody posts in someone else's name, and nobody rewrites a comment. Only its author or a tutor removes one.
- A comment is labeled with the seat that its author had when they posted it: painter, classmate or tutor.
- Nobody but the painter ever sees their notebook.
- Only a tutor changes the word list, or a name that has been given.

## Other rules that you'd notice
- A thread keeps the word list as it was when it opened. Later changes to the list are for later threads.
- A thread can't be opened until the list has six words, or the sealed three would be too easy to guess. The list holds up to 60.
- A word is listed in lower case, and only once, even if a second copy has hidden marks or ligatures.
- So that nobody can flood the studio, a painter has at most 30 silent threads, and a person at most 200 comments in one thread and 1,000 from one day (in UTC). Removing one makes room.
- A classmate can change their words until the silence ends, and the last three count.
- Words that were chosen still count if their chooser later leaves or becomes a tutor.
- A painter who becomes a tutor is still only the painter in their own threads.
- Until a classmate has chosen words, the page folds the discussion away, so that their first impression is their own. They can unfold it.
- A painter's page, which the whole studio can open, adds up their revealed threads. It leaves out any in which nobody chose words.
- A photo is optional. The page shrinks it to 2,000 pixels a side, which also drops its record of where it was taken.
- A half-written statement is kept on the painter's device until it's sealed or they sign out. Its photo isn't, and has to be chosen again after they leave the form.
