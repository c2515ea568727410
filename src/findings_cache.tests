pub fn entry_count(cache: FindingsCache) -> Size { cache.by_signature.size }
