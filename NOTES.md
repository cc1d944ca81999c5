# Notes

## Open questions

- **Should the email come before a skip is allowed?** Both come at ten counted minutes, as the owner asked, so someone can be skipped just as they're told of their turn. The alternative is an earlier email.
- **May someone at the front leave and rejoin to avoid a skip?** They may, since leaving ends their call. A first-timer who does that every nine minutes keeps those who have sat from an empty chair for about 15 hours on a day's 100 joins, unless staff disable them. The alternative is to carry their counted time over.
- **Should there be a ceiling on the posts that are never refused?** There's none, so a member who stands up and sits again gets two more posts for each join, or about 400 posts a day in all.
- **Should new accounts be limited?** Each gets a new allowance, so someone with many email addresses can still fill the server. `anyone_may_join = false` in share/joining.stet keeps the site to people whom staff invite.

## Rules that must always hold

Who may see and do what:

- A visitor sees only the screens for signing in.
- A member can read every discussion, join and leave its line, and open a topic, of which they're the host.
- Only a discussion's host or staff can skip someone. The host has to line up for a chair like anyone else.
- Only the host or staff can close a discussion, and that's for good.
- Only the host or staff can edit a topic and its introduction. Once someone has posted, a topic changes only by staff's hand, and never without the mark "Edited by staff". The mark stays, and a host who isn't staff can't edit a topic that has it.
- Staff can rename only those whom they could disable.
- Only staff see email addresses. Nobody sees how far someone else has read.
- Nobody acts from another person's account.
- No member gets past a daily limit, even by simultaneous requests, and no limit refuses the first two posts of a sitting. The limits are 10 topics, 100 joins of a line and 200 posts in a calendar day (UTC), over all discussions, and they go for staff too.

The chairs and the line:

- Only someone who has a chair right now can post, whatever their screen shows.
- There are four chairs. No chair holds two people, and nobody holds two chairs.
- Nobody is in line twice, or in line while seated.
- Only the person at the front of the line can take a chair.
- Nobody loses their chair unless they stand up, or else all four chairs are taken, they have sat longest, and they have posted twice or sat for a day.
- Each post counts once toward its author's turn, and nothing else does.
- People who haven't sat in this discussion are always ahead of those who have. Otherwise the line keeps its order.
- Nobody loses their place in line unless they leave, sit down or are skipped.
- Nobody is skipped until they have had ten minutes, in their present call, in which they could have sat.
- The chair and the person shown as next are the ones that a takeover uses, and the line is served in the order that's shown.
- The transcript shows every sit, stand, skip and closing, and none that didn't happen.
- Nobody can change the words of a post. Only its author, the host or staff can remove one, and the transcript says who did.
- Nobody posts, sits, stands or lines up in a closed discussion.

## Other rules

The owner has settled these:

- A skipped person leaves the line, and may rejoin at once.
- Only the front can be skipped.
- Two members may share a name.
- Reading takes an account.
- Nothing deletes a discussion.

The rest:

- Nobody is seated automatically. The person at the front takes their chair when they're ready. A press within 0.7 seconds of a different chair becoming next is refused, since it was meant for the earlier one.
- An empty chair is taken before anyone is replaced, lowest number first.
- Only the longest sitter's chair can be taken, even if others have posted twice and they haven't.
- Of two people who sat down at the same instant, the one who was seated first has sat longer.
- A day is 24 hours from sitting down. The day and the two posts start afresh at each sitting.
- Someone who sat and never posted has still sat. Someone who was skipped hasn't.
- A post has up to 3,000 characters, and may reply to an earlier one. Someone in line can draft one. A draft, and what it replies to, stays on its device until it's posted or its author signs out, even if they lose their chair.
- A topic has up to 120 characters, and its introduction 1,000. A search has up to 120.
- The lobby lists discussions by their latest post or change of chair. "Yours" has those that you host, are in line for or have sat in.
- A call counts the time for which someone is at the front with a chair ready. It pauses while a first-timer is ahead of them, and ends only when somebody sits down or they're out of the line. "Called" shows when the front's call began.
- A call brings one email, at ten counted minutes, unless its person has turned that off on their account screen. An email that's held up still comes, unless the call has ended.
- Someone is absent, and can be skipped, from exactly ten counted minutes. Until then, the host and staff are shown why they can't skip and, if a chair is ready, when they can. The person called is shown the same time.
- A call that an earlier release saved counts from its "Called" time. If that release had already emailed them about this turn, there's no other.
- A refusal for a daily limit names the limit, says when it lifts, and keeps what was typed. Refused requests don't count, the first two posts of a sitting do, and removing a post or leaving a line gives nothing back. The counts survive a restart.
- Staff can edit a topic even after its discussion has closed. Their edit of their own topic before its first post gets no mark, even then, and nor does a save that changes nothing.
- A new name shows everywhere, old posts included. Nobody can rename themselves.
- A post can be removed even after its discussion has closed. It still counts, toward its author's turn and in every total.
- Any member can applaud someone else's post in an open discussion, once, and take that back. Only the count is shown.
- A post is new if it comes after the last one that you were shown. Nothing is new in a discussion that you've never opened.
- A new name or topic has to have a visible character, and no line break, control character or override of direction.
- A disabled member keeps their chair or their place in line until they're replaced or skipped.
