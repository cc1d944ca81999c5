# Notes

README.md explains the words that are used here, such as *call*, *lapse* and *request*. It also gives the program's limits, and no rule below promises more than they allow.

## Open questions

None.

## Rules that must always hold

Who may see and do what:

- A visitor sees only the screens for signing in. A member can read every discussion, join and leave its line, and open a topic, of which they're the host. Only staff see email addresses, and nobody sees how far someone else has read.
- Nobody acts from another person's account, or asks for another person to be seated. Staff can rename only those whom they could disable, so nobody renames themselves.
- Only a discussion's host or staff can skip someone, change how long its calls last, or close it. The host has to line up for a chair like anyone else.
- Closing is for good. After it, nobody posts, sits, stands, lines up or changes how long calls last, and no call lapses.
- Only the host or staff can edit a topic and its introduction. Once someone has posted, only staff can, and never without the mark "Edited by staff". The mark stays, and a host who isn't staff can't edit a topic that has it.
- No member gets past a daily limit, even by simultaneous requests, and no limit refuses the first two posts of a sitting.

The chairs and the line:

- There are four chairs. No chair holds two people, and nobody holds two chairs, is in line twice, or is in line while seated.
- Only the person at the front can take a chair, by their own press or by their own request that still stands, and a request seats them only when and where they could have sat by hand. It ends when its person takes it back, sits, is out of the line or is disabled.
- Nobody loses their chair unless they stand up, or else all four chairs are taken, they have sat longest, and they have posted twice or sat for a day. Each post counts once toward its author's turn, and nothing else does.
- First-timers are always ahead of those who have sat. Otherwise the line keeps its order, except that someone who takes their place back goes to the front of their group. That takes their own press, less than 24 hours after their own call lapsed there, and works once in a discussion.
- Nobody loses their place in line unless they leave, sit down or are skipped, or their call lapses. Only the front is skipped, and not before their present call has counted ten minutes. No call lapses before it has counted the length that was set when it began. Neither happens in the first ten minutes after the server starts.
- The chair and the person shown as next are the ones that a takeover uses, and the line is served in the order that's shown.

What's written:

- Only someone who has a chair right now can post, whatever their screen shows.
- The transcript shows every sit, stand, skip, lapse, place taken back and closing, and none that didn't happen. It says which sittings were by request.
- Nobody can change the words of a post. Only its author, the host or staff can remove one, and the transcript says who did.
- Nothing that one person writes covers or reorders what another wrote.
- A draft is shown to nobody but its author, and neither it nor what it replies to is lost by their resetting their password, or by an earlier post's arrival.

## Other rules

Chairs:

- An empty chair is taken before anyone is replaced, lowest number first. Its flag says "Next", where a sitter's says "Next to go". Otherwise only the longest sitter's chair can be taken, even if others have posted twice and they haven't. Of two who sat down at one instant, the one who was seated first has sat longer.
- A day is 24 hours from sitting down. The day and the two posts start afresh at each sitting. Someone who sat and never posted has still sat, and someone who was skipped hasn't.
- A press within 0.7 seconds of a different chair becoming next is refused, since it was meant for the earlier one.
- A request is off at each join unless its person asks, and they can also ask while they wait. It moves nobody and isn't a join, and every reader sees it. While the front has one, the sitter whose chair is next is warned that their second post will end their sitting.
- A disabled member keeps their chair or their place until they're replaced or skipped, or their call lapses. Enabling them again doesn't bring back a request.

Calls:

- **Counting.** A call counts the time for which someone is at the front with a chair ready, even while the server is down. It pauses while a first-timer is ahead of them. "Called" shows when it began.
- **Ending.** A call ends only when somebody sits down, its person is out of the line, even for a moment, or a place is taken back that moves them off the front of the line or of their group. That last ends it even if it's paused or has just run out. Their next call is a whole new one, with its own email.
- **Length.** A new discussion has 24 hours preset. A call keeps the length that was set when it began. Changing the setting isn't an edit of the topic, and isn't in the transcript. Every reader sees the setting, and when the running call will lapse.
- **Lapsing.** A call lapses when it has counted its length, even if a first-timer has since joined ahead of it, unless its person has a request. A lapse or a seating by request happens within five seconds of falling due, and whatever anyone does in that time comes first. A sitting's day, and the next call, run from when it really happened.
- **Skipping.** Someone is absent, and can be skipped, from exactly ten counted minutes, or from ten minutes after the server started if that's later. Until then, the host and staff are shown why they can't skip and, if a chair is ready, when they can. The person called is shown the same time. If a crash on a full disk leaves the server unable to save, it still starts and serves readers, and its ten minutes begin once it can save again.
- **Afterward.** Someone who was skipped, or whose call lapsed, may rejoin at once. The discussion tells them which it was and when, until they next join its line or it closes. A lapse brings no email and nothing in the lobby.
- **The second chance.** "Take my place back" is offered beside the notice of a lapse, but not of a skip, along with the ordinary way to join. The page says until when, that it works once, and to someone who has sat, that they stay behind the first-timers. It counts as a join, and can come with a request. Whoever presses later goes in front, and those who are passed keep their requests. If that press is refused, it says why, and the offer isn't used up.
- **Emails.** A call brings one email, at two counted minutes, which says that they can be skipped after ten and gives the call's length, but never its deadline. Someone with a request gets one when they're seated instead, which gives the end of their day in UTC. Neither comes to someone who is disabled, or has turned emails off on their account screen. One that's held up is tried for three days, unless its call or its sitting has ended.
- **Earlier releases.** A discussion that was saved before calls had lengths has no limit. A call from before pauses counts from its "Called" time, and has no email if that turn already had one. A skip from before notices has no notice, but any saved lapse gives a second chance.

Posts and drafts:

- A post may reply to an earlier one. It's shown without its indents or runs of spaces. It can be removed even after its discussion has closed, and still counts, toward its author's turn and in every total.
- Any member can applaud someone else's post in an open discussion, once, and take that back. Only the count is shown.
- A draft stays even if its author loses their chair. A press of "Reply" belongs to the next press of "Post", even while an earlier post is on its way, and the draft quotes that post until the reply is dropped, even if the post is removed.
- After a password is set by a link, "Sign in with it" signs out anyone else who is signed in on that browser, which erases their drafts.
- A refusal for a daily limit names the limit, says when it lifts, and keeps what was typed. A refused topic, join or post doesn't count, and removing a post or leaving a line gives nothing back. The counts survive a restart.

Topics and names:

- A new name or topic has to have a visible character, and no line break, control character or override of direction. Two members may share a name, and a new name shows everywhere, old posts included.
- Staff can edit a topic even after its discussion has closed. Their edit of their own topic before its first post gets no mark, even then, and nor does a save that changes nothing. Nothing deletes a discussion.

Reading:

- The lobby lists discussions by the latest line in their transcripts. "Yours" has those that you host, are in line for or have sat in, so one drops out when a first-timer's call lapses.
- Once the last post shown has been on screen for two seconds, it's marked as read if the server can be reached, and so are all before it, even on earlier pages. Later posts are new, and nothing is new in a discussion that you've never opened. The mark for what's new stays where it was on arrival, even when you come back to an open tab.
- A page that shows the latest 60 lines of a transcript drops the oldest as each new one comes, even while it's being read.
- On a screen too narrow to have the line beside the posts, it's folded away until the reader opens it. Its count and the times of calls still show.
- A name runs in the direction of its own first letter, in a sentence too. A quote, or an introduction in the lobby, is run together on one line, unless it has right-to-left text. Then it keeps its paragraphs, and the lobby shows up to eight lines.
- Accents that are stacked past the edge of a name, topic, introduction, post or quote are cut off there. They're accepted, and saved as they were written.
