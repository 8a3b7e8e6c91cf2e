// What an optimizer returns, in either search.
import ./cost { Cost }

// `details` is the user's own description of the plan, such as a route. It's only handed back.
pub data Plan<T: Owned> { details: T, cost: Cost }
