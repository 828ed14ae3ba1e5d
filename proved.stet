// The laws about several calls, a file for each subject. They're only here to be proved, and users
// can't import them. README.md names the law or the claim behind each of its promises.
import ./laws/debts
import ./laws/emptying
import ./laws/idleness
import ./laws/waits
