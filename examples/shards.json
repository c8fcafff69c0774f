{
  "title": "Version 2.0",
  "jobs": [
    {"name": "build-linux", "status": "passed"},
    {"name": "test-linux-1", "status": "passed", "needs": ["build-linux"]},
    {"name": "test-linux-2", "status": "passed", "needs": ["build-linux"]},
    {"name": "test-linux-3", "status": "passed", "needs": ["build-linux"]},
    {"name": "l10n-linux-de", "shard": "de", "status": "passed", "needs": ["build-linux"]},
    {"name": "repack-linux-de", "shard": "de", "status": "passed", "needs": ["l10n-linux-de"]},
    {"name": "l10n-linux-pt-BR", "shard": "pt-BR", "status": "passed", "needs": ["build-linux"]},
    {"name": "repack-linux-pt-BR", "shard": "pt-BR", "status": "passed", "needs": ["l10n-linux-pt-BR"]},
    {"name": "upload-linux", "status": "pending", "needs": ["test-linux-1", "test-linux-2", "test-linux-3", "repack-linux-de", "repack-linux-pt-BR"]},
    {"name": "build-mac", "status": "passed"},
    {"name": "test-mac-1", "status": "passed", "needs": ["build-mac"]},
    {"name": "test-mac-2", "status": "failed", "needs": ["build-mac"]},
    {"name": "test-mac-3", "status": "passed", "needs": ["build-mac"]},
    {"name": "l10n-mac-de", "shard": "de", "status": "passed", "needs": ["build-mac"]},
    {"name": "repack-mac-de", "shard": "de", "status": "running", "needs": ["l10n-mac-de"]},
    {"name": "l10n-mac-pt-BR", "shard": "pt-BR", "status": "passed", "needs": ["build-mac"]},
    {"name": "repack-mac-pt-BR", "shard": "pt-BR", "status": "running", "needs": ["l10n-mac-pt-BR"]},
    {"name": "upload-mac", "status": "pending", "needs": ["test-mac-1", "test-mac-2", "test-mac-3", "repack-mac-de", "repack-mac-pt-BR"]},
    {"name": "publish", "needs": ["upload-linux", "upload-mac"]},
    {"name": "coverage", "platform": "ubuntu-22.04", "status": "passed", "needs": ["test-linux-1", "test-linux-2", "test-linux-3"]}
  ]
}
