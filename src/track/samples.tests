// Values that the library's tests share.
import json
import ./policy { Policy }

pub const policy_json: Str = embed "../../example/policy.json"

pub fn sample_policy() -> Policy { json.decode_strict<Policy>(policy_json) }
