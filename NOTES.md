# Notes

## Open questions

Decide the first four before the site is opened to strangers. Until then, `anyone_may_join = false` in share/joining.stet keeps it to people whom staff invite.

- **How much may one member write?** There's no limit, so one account can fill a 512 MB server in about ten seconds, and then nobody can post. A daily allowance would slow that, but it would also stop a sitter from posting, and a new account would get a new one.
- **Who counts as absent?** The host judges. They can skip only the front, but at any time, even before a chair is ready. So a host can keep their own chair, or sit again ahead of first-timers, by skipping everyone who lines up. Every skip shows in the transcript. The alternative is to allow a skip only once a ready chair has gone untaken for a while. The host can't unseat anyone, since an absent sitter's day runs out by itself.
- **What if the host is absent too?** The line waits, because the brief lets only the host skip. So one person at the front can keep every chair empty for good, even after staff have disabled them. The alternatives are to let staff skip, or to skip by itself after a day.
- **Should staff be able to delete a topic, or change a name?** For now they can only close a discussion, remove its posts and disable a member. So an abusive title or name stays, and so does the memory that a flood of topics took.
- **Where does a skipped person go?** Out of the line, which they may join again at once, and if they've never sat they're then ahead of everyone who has. The alternative is to make them wait before they can rejoin.
- **May two members have the same name?** They may, so anyone can join as "Admin" or under the host's name, and readers can't tell them apart. The alternatives are unique names, or a mark on the host and staff.
- **Does "everybody" include visitors?** No. Reading takes an account, which anyone can make.

## Rules that must always hold

Who may see and do what:

- A visitor sees only the screens for signing in.
- A member can read every discussion, join and leave its line, and open a topic, of which they're the host.
- Only a discussion's host can skip someone. The host has to line up for a chair like anyone else.
- Only the host or staff can close a discussion, and that's for good. Only the host can edit its topic and introduction, and only until the first post.
- Only staff see email addresses. Nobody sees how far someone else has read.
- Nobody acts from another person's account.

The chairs and the line:

- Only someone who has a chair right now can post, whatever their screen shows.
- There are four chairs. No chair holds two people, and nobody holds two chairs.
- Nobody is in line twice, or in line while seated.
- Only the person at the front of the line can take a chair.
- Nobody loses their chair unless they stand up, or else all four chairs are taken, they have sat longest, and they have posted twice or sat for a day.
- Each post counts once toward its author's turn, and nothing else does.
- People who haven't sat in this discussion are always ahead of those who have. Otherwise the line keeps its order.
- Nobody loses their place in line unless they leave, sit down or are skipped.
- The chair and the person shown as next are the ones that a takeover uses, and the line is served in the order that's shown.
- The transcript shows every sit, stand, skip and closing, and none that didn't happen.
- Nobody can change the words of a post. Only its author, the host or staff can remove one, and the transcript says who did.
- Nobody posts, sits, stands or lines up in a closed discussion.

## Other rules

- Nobody is seated automatically. The person at the front takes their chair when they're ready. A press within 0.7 seconds of a different chair becoming next is refused, since it was meant for the earlier one.
- An empty chair is taken before anyone is replaced, lowest number first.
- Only the longest sitter's chair can be taken, even if others have posted twice and they haven't.
- Of two people who sat down at the same instant, the one who was seated first has sat longer.
- A day is 24 hours from sitting down. The day and the two posts start afresh at each sitting.
- Someone who sat and never posted has still sat. Someone who was skipped hasn't.
- A post has up to 3,000 characters, and may reply to an earlier one. Someone in line can draft one. A draft, and what it replies to, stays on its device until it's posted or its author signs out, even if they lose their chair.
- A topic has up to 120 characters, and its introduction 1,000. A search has up to 120.
- The lobby lists discussions by their latest post or change of chair. "Yours" has those that you host, are in line for or have sat in.
- A call counts the time for which someone is at the front with a chair ready. It pauses while a first-timer is ahead of them, and ends only when somebody sits down or they're out of the line. "Called" shows when the front's call began.
- A call brings one email, at ten counted minutes, unless its person has turned that off on their account screen. An email that's held up still comes, unless the call has ended.
- A call that an earlier release saved counts from its "Called" time. If that release had already emailed them about this turn, there's no other.
- A post can be removed even after its discussion has closed. It still counts, toward its author's turn and in every total.
- Any member can applaud someone else's post in an open discussion, once, and take that back. Only the count is shown.
- A post is new if it comes after the last one that you were shown. Nothing is new in a discussion that you've never opened.
- A new name or topic has to have a visible character, and no line break, control character or override of direction.
- A disabled member keeps their chair or their place in line until they're replaced or skipped.
