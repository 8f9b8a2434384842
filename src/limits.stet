// How much one account can add, since anyone can join. The rules under Room in rules.stet
// repeat the limits on drafts, steps and proposals, so that a slip in those is caught.

// This is more than a mediator could send in two days.
pub const max_drafts = 50

// With many more, 100 points would be too few to say what matters.
pub const max_issues = 20

// Sending a list mails two addresses of the mediator's choice, so it could be used for spam.
pub const max_sendings_a_day = 20

pub const max_proposals_each = 10

// A mediator who sent and took back as many lists as they may would have 160 steps to spare.
pub const max_steps_a_day = 200
