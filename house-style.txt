# The house style that the editor uses unless it's given another. Copy it to start your own.

[sentences]
# A sentence with more words than this is marked.
max words = 25

[abbreviations]
# These never end a sentence. A small letter here also matches a capital, but a capital only
# matches a capital, so "No." doesn't catch "The answer is no."
a.m.
approx.
cf.
Dept.
Dr.
e.g.
et al.
etc.
i.e.
Ltd.
Mr.
Mrs.
Ms.
No.
p.m.
para.
Prof.
St.
U.K.
U.S.
vs.

[phrases]
# phrase = simpler phrase | another one
# A phrase with no = is marked without a suggestion.
a number of = some | several
additional = extra | more
approximately = about
ascertain = find out
assist = help
assistance = help
at this point in time = now
at your earliest convenience = as soon as you can
cease = stop | end
commence = start | begin
due to the fact that = because
endeavour = try
facilitate = help | run
for the purpose of = to | for
going forward = from now on
henceforth = from now on
in accordance with = under | following
in excess of = more than
in order to = to
in receipt of = getting
in respect of = about | for
in the event of = if there is
in the event that = if
inter alia = among other things
notify = tell
notwithstanding = despite
obtain = get
per annum = a year
prior to = before
purchase = buy
purchase price = price
pursuant to = under
remuneration = pay
reside = live
stakeholders
submit = send
submit an application = apply
subsequently = later | then
sufficient = enough
terminate = end | stop
the fact that = that
utilise = use
whilst = while
with regard to = about

[verbs]
# plain form, -s form, -ing form, past form, and then the past participle if that's different
# A phrase that starts with one of these is marked in every form. In any form but the plain one,
# a suggestion is offered only if it starts with one too.
apply, applies, applying, applied
ascertain, ascertains, ascertaining, ascertained
assist, assists, assisting, assisted
begin, begins, beginning, began, begun
buy, buys, buying, bought
cease, ceases, ceasing, ceased
commence, commences, commencing, commenced
end, ends, ending, ended
endeavour, endeavours, endeavouring, endeavoured
facilitate, facilitates, facilitating, facilitated
find, finds, finding, found
get, gets, getting, got
help, helps, helping, helped
live, lives, living, lived
notify, notifies, notifying, notified
obtain, obtains, obtaining, obtained
purchase, purchases, purchasing, purchased
reside, resides, residing, resided
run, runs, running, ran, run
send, sends, sending, sent
start, starts, starting, started
stop, stops, stopping, stopped
submit, submits, submitting, submitted
tell, tells, telling, told
terminate, terminates, terminating, terminated
try, tries, trying, tried
use, uses, using, used
utilise, utilises, utilising, utilised

[articles]
# Ctrl-R puts "an" before a, e, i, o or u, and otherwise "a". These are the exceptions, by how a
# word starts. The longest start that matches wins.
a use
a using
an hour

[participles]
# The editor knows those that end in -ed, and the common irregular ones. Add any others here.
foregone

[not passive]
# After "is" or "are", these usually describe someone or something.
aged
disabled
interested
married
retired
self-employed
unemployed
widowed
