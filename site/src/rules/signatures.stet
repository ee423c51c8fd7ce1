// A signature keeps the whole wording that it was given for.
import ./documents { Document, Wording }

pub data Signature { name: Text, signed_at: Moment, wording: Wording }
pub data SignedCopy { key document: Document, signature: Signature }
