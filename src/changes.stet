// The commands that change the ledger, in the form that's saved. Running them again, in order,
// rebuilds it. So the rules for a saved command can't change without a new case for it here.
import ./fields { Name, VersionId }
import ./version { Declaration }

pub type Change = declare(VersionId, List<Declaration>) | correct(VersionId) | claim_next(Name)
