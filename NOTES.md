# Notes

## Open questions

None.

## Rules that must always hold

Who may see and do what:

- A visitor sees only the screens for signing in.
- A member can read every discussion, join and leave its line, and open a topic, of which they're the host.
- Only a discussion's host or staff can skip someone. The host has to line up for a chair like anyone else.
- Only the host or staff can close a discussion, and that's for good.
- Only the host or staff can change how long a discussion's calls last, and only until it closes.
- Only the host or staff can edit a topic and its introduction. Once someone has posted, a topic changes only by staff's hand, and never without the mark "Edited by staff". The mark stays, and a host who isn't staff can't edit a topic that has it.
- Staff can rename only those whom they could disable.
- Only staff see email addresses. Nobody sees how far someone else has read.
- A draft is shown to nobody but its author, and neither it nor what it replies to is lost by their resetting their password, or by an earlier post's arrival.
- Nobody acts from another person's account, or asks for another person to be seated.
- No member gets past a daily limit, even by simultaneous requests, and no limit refuses the first two posts of a sitting. The limits are 10 topics, 100 joins of a line and 200 posts in a calendar day (UTC), over all discussions, and they go for staff too.

The chairs and the line:

- Only someone who has a chair right now can post, whatever their screen shows.
- There are four chairs. No chair holds two people, and nobody holds two chairs.
- Nobody is in line twice, or in line while seated.
- Only the person at the front of the line can take a chair.
- Nobody is seated except by their own press, or by their own request that still stands, and only when and where they could have sat by hand. A request ends when its person takes it back, sits, is out of the line or is disabled.
- Nobody loses their chair unless they stand up, or else all four chairs are taken, they have sat longest, and they have posted twice or sat for a day.
- Each post counts once toward its author's turn, and nothing else does.
- People who haven't sat in this discussion are always ahead of those who have. Otherwise the line keeps its order, except that someone who takes their place back goes to the front of their group.
- Nobody takes a place back except by their own press, less than 24 hours after their own call lapsed there, and once in a discussion. Everyone who was already in line stays in it, in the same order among themselves.
- Nobody loses their place in line unless they leave, sit down or are skipped, or their call lapses.
- Nobody is skipped before their present call has counted ten minutes, or in the first ten minutes after the server starts.
- No call lapses before its counted time reaches the length that was set when it began, or in the first ten minutes after the server starts.
- The chair and the person shown as next are the ones that a takeover uses, and the line is served in the order that's shown.
- The transcript shows every sit, stand, skip, lapse, place taken back and closing, and none that didn't happen. It says which sittings were by request.
- Nobody can change the words of a post. Only its author, the host or staff can remove one, and the transcript says who did.
- Nothing that one person writes covers or reorders what another wrote.
- Nobody posts, sits, stands or lines up in a closed discussion, and no call lapses there.

## Other rules

The owner has settled these:

- A skipped person leaves the line, and may rejoin at once.
- Only the front can be skipped.
- Two members may share a name.
- Reading takes an account.
- Nothing deletes a discussion.
- A call's one email comes at two counted minutes.
- Leaving the line ends a call, even for someone who rejoins at once.
- A sitting's first two posts have no ceiling.
- New accounts aren't limited, though each one is a first-timer.
- Someone whom a release from before the notices skipped isn't told so.
- A call that has run out lapses even if a first-timer has since joined ahead of it.
- Someone who has sat stays behind the first-timers when they take their place back, and the page tells them before they press.
- A paused call ends when a place is taken back ahead of it.
- Someone who is passed by a place taken back doesn't keep their call's length. Their new call has whatever is set when it begins.
- A lapse brings no email and nothing in the lobby, and a first-timer's discussion then drops out of "Yours".
- A call's email gives its length and not its deadline, even if it has been held up.
- A drafted reply goes on quoting a post that has been removed, until the reply is dropped.
- Opening a discussion marks every post up to the last one shown as read, even those on earlier pages.
- The mark for what's new stays where it was on arrival, even when someone comes back to an open tab.
- A page that shows the latest 60 lines of a transcript drops the oldest as each new one comes, even while it's being read.
- A post is shown without its indents or runs of spaces.

The rest:

- Unless they've asked to be seated, the person at the front takes their chair when they're ready. A press within 0.7 seconds of a different chair becoming next is refused, since it was meant for the earlier one.
- Anyone may ask to be seated, as they join a line or while they wait. It's off at each join unless they ask, moves nobody, and doesn't count as a join. Every reader sees who has asked.
- Someone who has asked is seated once they're at the front with a chair ready. They get no email of a call, and their call doesn't lapse.
- A seating by request brings one email, unless its person has turned emails off. It gives the end of their day in UTC. One that's held up still comes, unless the sitting has ended.
- While the front has asked, the sitter whose chair is next is warned that their second post will end their sitting.
- A discussion's calls last 15 minutes, 2 hours or 24 hours, or have no limit. A new one has 24 hours preset, and one that an earlier release saved has no limit. A change applies only to calls that begin afterwards. It isn't an edit of the topic, and isn't in the transcript.
- A call lapses when its counted time reaches its length. Its person is out of the line, and may rejoin at once. Every reader sees the setting, and when the running call will lapse.
- A seating or a lapse happens within five seconds of falling due, and whatever anyone does in that time comes first. Time while the server is down counts. A sitting's day, and the next call, run from when the seating or the lapse really happened.
- If a crash on a full disk leaves the server unable to save, it still starts and serves readers. The ten minutes in which nothing lapses and nobody is skipped then begin once it can save again.
- Someone who was skipped, or whose call lapsed, is told which and when, until they next join that line or it closes.
- "Take my place back" is offered beside the notice of a lapse, along with the ordinary way to join, and the page says until when, and that it works once. It isn't offered after a skip. A lapse that an earlier release saved counts.
- Taking a place back counts as a join, clears the notice, and can come with a request to be seated. Whoever presses later goes in front, and those who are passed keep their requests. A refusal says why, and doesn't use it up.
- Someone whom that moves off the front has their call ended, even if it has just run out. They get a whole new one, with its own email, when they're next called.
- On a screen too narrow to have the line beside the posts, it's folded away until the reader opens it. Its count and the times of calls still show.
- An empty chair is taken before anyone is replaced, lowest number first. Its flag says "Next", where a sitter's says "Next to go".
- Only the longest sitter's chair can be taken, even if others have posted twice and they haven't.
- Of two people who sat down at the same instant, the one who was seated first has sat longer.
- A day is 24 hours from sitting down. The day and the two posts start afresh at each sitting.
- Someone who sat and never posted has still sat. Someone who was skipped hasn't.
- A post has up to 3,000 characters, and may reply to an earlier one. Someone in line can draft one. A draft, and what it replies to, stays on its device until it's posted, its author signs out or someone else signs in there, even if they lose their chair.
- A press of "Reply" belongs to the next press of "Post", even while an earlier post is on its way.
- After a password is set by a link, "Sign in with it" signs out anyone else who is signed in on that browser, which erases their drafts.
- Accents that are stacked past the edge of a name, topic, introduction, post or quote are cut off there. They're accepted, and saved as they were written.
- A name runs in the direction of its own first letter, in a sentence too. A quote, or an introduction in the lobby, is run together on one line, unless it has right-to-left text. Then it keeps its paragraphs, and the lobby shows up to eight lines.
- A topic has up to 120 characters, and its introduction 1,000. A search has up to 120.
- The lobby lists discussions by the latest line in their transcripts. "Yours" has those that you host, are in line for or have sat in.
- A call counts the time for which someone is at the front with a chair ready. It pauses while a first-timer is ahead of them, and ends only when somebody sits down, they're out of the line, or someone takes a place back from them, as above. "Called" shows when the front's call began.
- A call brings one email, unless its person has turned emails off on their account screen. It says that they can be skipped after ten minutes, and how long their call lasts. An email that's held up still comes, unless the call has ended.
- Someone is absent, and can be skipped, from exactly ten counted minutes, or from ten minutes after the server started if that's later. Until then, the host and staff are shown why they can't skip and, if a chair is ready, when they can. The person called is shown the same time.
- A call that an earlier release saved counts from its "Called" time. If that release had already emailed them about this turn, there's no other.
- A refusal for a daily limit names the limit, says when it lifts, and keeps what was typed. Refused requests don't count, the first two posts of a sitting do, and removing a post or leaving a line gives nothing back. The counts survive a restart.
- Staff can edit a topic even after its discussion has closed. Their edit of their own topic before its first post gets no mark, even then, and nor does a save that changes nothing.
- A new name shows everywhere, old posts included. Nobody can rename themselves.
- A post can be removed even after its discussion has closed. It still counts, toward its author's turn and in every total.
- Any member can applaud someone else's post in an open discussion, once, and take that back. Only the count is shown.
- A post is new if it comes after the last one that you were shown. Nothing is new in a discussion that you've never opened.
- A new name or topic has to have a visible character, and no line break, control character or override of direction.
- A disabled member keeps their chair or their place in line until they're replaced or skipped, or their call lapses. Enabling them again doesn't bring back a request.
