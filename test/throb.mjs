#!/usr/bin/env node
import { checkThrobs } from "./support/throb_checks.mjs";
import { housePitch } from "./support/player.mjs";

await checkThrobs(housePitch);
